import ../cautions { cautions }
import ../comparison { compare }
import ../people { People }
import ./both { Reading }
import ./danas { december, doubled, november, read_danas, read_texts, start, upgrade }

fn warnings(reading: Reading) -> List<Text> {
  cautions(compare(reading.earlier.bill, reading.later.bill), People {}, reading)
}

test "a number on some other line doesn't take a phone's plan away from it" {
  for line in [
    "Directory assistance 212-555-1212 $2.00",
    "Device payment 1 of 36, agreement 1234567890 $20.00",
    "Pixel 1 of 36 $20.00\nLoan 1234567890",
  ] {
    expect doubled(read_danas("{line}\n{upgrade}")) == ["Nov 20 – Dec 7"]
  }
}

test "a plan change isn't passed over in silence because its phone is written differently" {
  for later in [
    "Dana xxx-xxx-4417\n{upgrade}",
    upgrade,
    "Dana 555-010-4417\nUnlimited Plus $65\nAccount charges\nUnlimited Plus Nov 20 - Dec 7 $39",
  ] {
    reading = read_texts("{november}\nDana 555-010-4417\n{start}", "{december}\n{later}")
    expect warnings(reading).size == 1
  }
}
