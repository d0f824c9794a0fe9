import icons { Icon }
import widgets/tabs
import widgets/toasts
import ./views/changes { ChangesScreen }
import ./views/ledger { LedgerScreen }
import ./views/next_bill { NextBillScreen }
import ./views/paste { PasteScreen }
import ./views/questions { QuestionsScreen }
import ./work

table Screen | title: Str {
  bills      | "Bills"
  changes    | "What changed"
  ledger     | "Side by side"
  next_bill  | "Next bill"
  questions  | "To raise"
}

// Someone who comes back to bills that they've already pasted wants the explanation.
var chosen = if work.comparison is none { Screen.bills } else { Screen.changes }
live screen = if is_open(@chosen) { @chosen } else { Screen.bills }

fn is_open(screen: Screen) -> Bool {
  screen == :bills
    or work.comparison is not none
    or (screen == :questions and not work.follow_ups.is_empty())
}

// Once the bills are cleared, typing new ones mustn't jump to the screen that was open before.
task return_to_bills {
  run while not is_open(@chosen)

  @chosen = :bills
}

// The button that leads to a screen goes away with the old one, so the focus is moved on.
action go_to(screen: Screen) {
  restart if running

  @chosen = screen
  await next_draw()
  Window.focus("screen")
  Window.scroll_into_view("top")
}

view Page() {
  <Masthead/>
  <main>
    <tabs.Panel id="screens">
      <div id="screen" class="screen" tabindex="-1">
        if @screen == :questions {
          <QuestionsScreen comparison={work.comparison} on.review={go_to(:changes)}/>
        } else if work.comparison is some(comparison) and @screen != :bills {
          match @screen {
            :bills | :changes | :questions => <ChangesScreen
              comparison={comparison}
              on.finish={go_to(:questions)}
            />
            :ledger => <LedgerScreen comparison={comparison}/>
            :next_bill => <NextBillScreen comparison={comparison}/>
          }
        } else {
          <PasteScreen on.explain={go_to(:changes)}/>
        }
      </div>
    </tabs.Panel>
  </main>
  <toasts.ToastList/>
}

view Masthead() {
  live locked = Screen.all.filter(it => not is_open(it)).map(it => Int(it))

  <header id="top" class="masthead">
    <span class="brand"><Icon name={icons.receipt_text}/>"Why This Bill Is Higher"</span>
    <tabs.Tabs
      id="screens"
      aria-label="Screens"
      items={Screen.all}
      selected={@screen}
      disabled={@locked}
      on.select={@chosen = value}
    >
      view label(screen) {
        {screen.title}
        if screen == :questions and not work.to_raise.is_empty() {
          " " <span class="count">{work.to_raise.size}</span>
        }
      }
    </tabs.Tabs>
    <button class="ghost small" disabled={work.is_blank} on.click={work.start_over()}>
      <Icon name={icons.rotate_ccw}/>"Start over"
    </button>
  </header>
}
