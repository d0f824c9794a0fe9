import ./bill { Installment }
import ./test_helpers/charges { charge }

fn matched(earlier: [Charge], later: [Charge]) -> List<Text> {
  find_aliases(earlier, later).map((now, was) => "{was.phone} {was.name} > {now.phone} {now.name}")
}

test "a discount is followed to another phone, and prefers its own amount" {
  earlier = [charge(:discount, "loyalty", -500), charge(:discount, "loyalty", -1000, phone: "2")]
  later = [charge(:discount, "loyalty", -1000, phone: "3")]
  expect matched(earlier, later) == ["2 loyalty > 3 loyalty"]
}

test "a discount that a phone already had didn't move there" {
  kept = charge(:discount, "autopay", -1000, phone: "2")
  expect matched([charge(:discount, "autopay", -1000), kept], [kept]) == []
}

test "a reworded add-on is the same add-on" {
  earlier = [charge(:add_on, "mobile protect", 1700)]
  expect matched(earlier, [charge(:add_on, "total mobile protect", 1900)])
    == ["1 mobile protect > 1 total mobile protect"]
  expect matched(earlier, [charge(:add_on, "mobile hotspot", 1000)]) == []
}

test "two discounts aren't the same just because both are discounts" {
  earlier = [charge(:discount, "loyalty discount", -1000)]
  expect matched(earlier, [charge(:discount, "autopay discount", -1000)]) == []
}

test "a new phone's payments don't continue the old one's" {
  paid_off = Charge {
    ..charge(:device, "iphone 13", 2500),
    installment: Installment { number: 36, out_of: 36 },
  }

  bought = Charge {
    ..charge(:device, "iphone 17", 2500),
    installment: Installment { number: 1, out_of: 36 },
  }

  expect matched([paid_off], [bought]) == []
}
