// A bill may say which of the family holds the account, beside that person's name.
import ../people { People }
import ../shares { shares_of }
import ./both { Reading }
import ./danas { december, doubled, forecast, november, read_texts, start }

// Each person's name, how much more they pay, and what they pay this month.
fn parts(reading: Reading) -> List<Text> {
  people = People { owners: reading.owners }
  shares_of(reading.earlier.bill.charges, reading.later.bill.charges)
    .map(it => "{people.name(it.phone)} {it.after - it.before} {it.after}")
}

test "the account's owner has her own phone, and her plan isn't the one above hers twice" {
  above = "Marcus 555-010-8230\n{start}\nDana (Account owner) 555-010-4417\n{start}"
  below = "Zoe 555-010-6652\n{start}"
  reading = read_texts(
    "{november}\n{above}\n{below}\nTotal due $135.00",
    "{december}\n{above}\nTravelPass $12.00\n{below}\nTotal due $147.00",
  )
  expect parts(reading) == ["Dana 1200 5700", "Marcus 0 4500", "Zoe 0 4500"]
  expect doubled(reading) == [] and forecast(reading) == 13500
}

test "so has its holder, though the account's number is no one's" {
  above = "Account number 4829105573\nFamily plan $130.00\nDana (Account holder) 555-010-4417\nLine access $20.00"
  below = "Marcus 555-010-8230\nLine access $20.00"
  reading =
    read_texts("{november}\n{above}\n{below}", "{december}\n{above}\nTravelPass $12.00\n{below}")
  expect parts(reading) == ["Dana 1200 9700", "Marcus 0 8500"]
}
