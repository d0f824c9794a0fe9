// How far this bill is from the forecast that the family was shown before they moved on.
import ../bill { whole_account }
import ../marks { remainder_title }
import ../money { Cents, signed }
import ../surprises { Gap }
import ../work

pub view AgainstForecast(gap: Gap) {
  <section class="gap sheet">
    <hgroup>
      <h2>{gap.headline()}</h2>
      <p>"That's the forecast you were shown before you added this bill."</p>
    </hgroup>
    if gap.has_parts() {
      <ul>
        for index, surprise in gap.surprises key index {
          <Entry
            label={surprise.label}
            detail="{work.people.name(surprise.phone)}, {surprise.remark()}"
            amount={surprise.amount()}
          />
        }
        if gap.remainder != 0 {
          <Entry
            label={remainder_title}
            detail={work.people.name(whole_account)}
            amount={gap.remainder}
          />
        }
        <li class="sum"><span>"From the forecast"</span> <b>{signed(gap.amount())}</b></li>
      </ul>
    }
  </section>
}

view Entry(label: Str, detail: Str, amount: Cents) {
  <li>
    <span>"{label} " <small>{detail}</small></span>
    <b class.rise={amount > 0} class.fall={amount < 0}>{signed(amount)}</b>
  </li>
}
