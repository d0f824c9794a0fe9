// What the carrier has agreed to refund.
import ./money { Amount }
import ./reading/figures { read_amount }

pub type Promise = Amount where it > 0

// Promises are kept by the id of their question.
pub type Promises = Map<Text, Promise>

// Reads an amount as someone would type it, with or without its dollar sign.
pub fn read_promise(typed: Str) -> Promise? {
  figure = typed.trim().trim_prefix("$").trim_start()
  whole = if figure.starts_with(".") { "0{figure}" } else { Text(figure) }
  if not (try whole.bytes.first()).is_digit() { return none }

  written = "${whole}"
  (amount, rest) = try read_amount(written)
  if rest is "" | "." { Promise.of(amount) } else { none }
}
