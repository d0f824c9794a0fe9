// What carriers' words mean. Everything here is a guess, which the family can correct.
// Each vocabulary is a part in wording/, and this file has the search for words that they share.
import unicode
import ../bill { Charge, Kind }
import ./dates { month_called }

part wording/balances, wording/headings, wording/kinds, wording/names, wording/phones
part wording/times, wording/totals

// A label in lower case with no punctuation, and with a space at each end for finding whole words.
type Words { text: Text }

fn Words.of(label: Str) -> Words {
  var spaced = ""
  for letter in unicode.lower(label).replace("&", " and ").chars {
    spaced.push_char(if unicode.is_word_char(letter) { letter } else { ' ' })
  }

  Words { text: " {spaced.words().list().join(" ")} " }
}

// Takes phrases with commas between them, and finds their plurals too.
fn Words.has(self, phrases: Str) -> Bool {
  phrases.split(',')
    .list()
    .any(phrase => @text.contains(" {phrase.trim()} ") or @text.contains(" {phrase.trim()}s "))
}

fn Words.without(self, unwanted: Str) -> Text {
  dropped = Words.of(unwanted)
  @text.words().list().filter(word => not dropped.text.contains(" {word} ")).join(" ")
}

// "Unlimited Plus with hotspot" is a plan, so what a thing comes with doesn't say what it is.
fn Words.main_part(self) -> Words {
  var text = copy @text
  for joiner in [" with ", " w ", " includes ", " including ", " incl "] {
    text = "{text.cut_text(joiner).0.trim_end()} "
  }

  Words { text }
}
