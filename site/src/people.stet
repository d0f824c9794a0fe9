// What to call each phone.
import ./bill { whole_account }

pub data People { owners: Map<Text, Text> = Map() }

// The owner's name, unless the bill gives none or gives it to several phones.
pub fn People.name(self, phone: Str) -> Text {
  if phone == whole_account { return "Account" }
  owner = @owners.get(phone) else return phone
  if @owners.count((_, other) => other == owner) > 1 { @name_and_number(phone) } else { owner }
}

pub fn People.name_and_number(self, phone: Str) -> Text {
  claim result.contains(phone)

  if @owners.get(phone) is some(owner) { "{owner}, {phone}" } else { @name(phone) }
}

// For the middle of a sentence, as in "on Dana's phone".
pub fn People.phone_of(self, phone: Str) -> Text {
  if phone == whole_account { return "the account" }
  if @owners.get(phone) == @name(phone) { "{@name(phone)}'s phone" } else { phone }
}

test "a phone goes by its owner where that's enough" {
  people = People { owners: Map.of([("1", "Ana"), ("2", "Bo"), ("3", "Bo")], it => it) }
  expect ["1", "2", "4", ""].map(it => people.name(it)) == ["Ana", "Bo, 2", "4", "Account"]
  expect ["1", "2", ""].map(it => people.phone_of(it)) == ["Ana's phone", "2", "the account"]
}
