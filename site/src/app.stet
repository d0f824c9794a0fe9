import icons { Icon }
import widgets/toasts
import ./views/paste { PasteScreen }
import ./work

view Page() {
  <header class="masthead">
    <span class="brand"><Icon name={icons.receipt_text}/>"Why This Bill Is Higher"</span>
    if not work.is_blank {
      <button class="ghost small" on.click={work.start_over()}>
        <Icon name={icons.rotate_ccw}/>"Start over"
      </button>
    }
  </header>
  <main><div class="screen"><PasteScreen/></div></main>
  <toasts.ToastList/>
}
