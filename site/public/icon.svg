<svg xmlns="http://www.w3.org/2000/svg" viewBox="0 0 32 32">
  <rect width="32" height="32" rx="7" fill="#1f5f6b"/>
  <path d="M8 5h16v22l-4-2.5-4 2.5-4-2.5-4 2.5z" fill="#fffefb"/>
  <path d="M16 20v-9m-4 4 4-4 4 4" fill="none" stroke="#b93a1e" stroke-width="2.4" stroke-linecap="round" stroke-linejoin="round"/>
</svg>
