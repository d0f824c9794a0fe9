// A bill may say which of the family holds the account, beside that person's name.
import ../people { People }
import ../shares { shares_of }
import ../test_helpers/lines { december, november, start }
import ../test_helpers/readings { doubled, forecast, read_texts }
import ./both { Reading }

// Each person's name, how much more they pay, and what they pay this month.
fn parts(reading: Reading) -> List<Text> {
  people = People { owners: reading.owners }
  shares_of(reading.earlier.bill.charges, reading.later.bill.charges)
    .map(it => "{people.name(it.phone)} {it.after - it.before} {it.after}")
}

test "the account's owner has her own phone, and her plan isn't the one above hers twice" {
  above = "Marcus 555-010-8230\n{start}\nDana (Account owner) 555-010-4417\n{start}"
  below = "Zoe 555-010-6652\n{start}"
  reading = read_texts(
    "{november}\n{above}\n{below}\nTotal due $135.00",
    "{december}\n{above}\nTravelPass $12.00\n{below}\nTotal due $147.00",
  )
  expect parts(reading) == ["Dana 1200 5700", "Marcus 0 4500", "Zoe 0 4500"]
  expect doubled(reading) == [] and forecast(reading) == 13500
}

test "so has its holder, though the account's number is no one's" {
  above = "Account number 4829105573\nFamily plan $130.00\nDana (Account holder) 555-010-4417\nLine access $20.00"
  below = "Marcus 555-010-8230\nLine access $20.00"
  reading =
    read_texts("{november}\n{above}\n{below}", "{december}\n{above}\nTravelPass $12.00\n{below}")
  expect parts(reading) == ["Dana 1200 9700", "Marcus 0 8500"]
}

table Heading  | text: Str {
  beside       | "NAME ROLE NUMBER"
  role_last    | "NAME NUMBER ROLE"
  role_first   | "ROLE NAME NUMBER"
  number_first | "NUMBER NAME ROLE"
  above        | "NAME ROLE\nNUMBER"
  below        | "NUMBER\nNAME ROLE"
  cells        | "NAME\nROLE\nNUMBER"
  with_device  | "NAME ROLE - iPhone 15 NUMBER"
  with_sum     | "NAME ROLE NUMBER SUM"
  under_sum    | "NAME ROLE SUM\nNUMBER"
}

test "whoever holds the account, and however phones are headed, each pays for just their own" {
  set_time_limit(120s)
  (heading, holder) = (each(Heading.all), each(0..3))
  role = each("(Account owner)", "(Account holder)", "(ACCOUNT OWNER)", "(Account Holder)")
  names: List<Text> = ["Marcus", "Dana Reyes", "Zoe"]
  [earlier, later] = [(november, 0), (december, 12)].map(((period, fee)) => {
    var text = "{period}\nAccount number 4829105573\nRegulatory fee $3\n"
    for at, name in names {
      own_fee = if at == 1 { fee } else { 0 }
      text.add(
        heading.text
          .replace("NAME", name)
          .replace("ROLE", if at == holder { role } else { "" })
          .replace("NUMBER", "555-010-100{at}")
          .replace("SUM", "${45 + own_fee}")
      )
      text.add("\n{start}\nTravelPass ${own_fee}\n")
    }

    text
  }) else panic("two bills were printed")

  reading = read_texts(earlier, later)
  expect parts(reading) == ["Dana Reyes 1200 5800", "Marcus 0 4600", "Zoe 0 4600"]
  expect doubled(reading) == [] and forecast(reading) == 13800
}

test "those words don't rename a charge" {
  line = "Cloud storage (Account owner) $6"
  expect read_texts(line, line).later.bill.charges[0].label == "Cloud storage (Account owner)"
}
