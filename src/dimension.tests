const ann = NaturalKey("ann")
const bo = NaturalKey("bo")

fn complete(key: NaturalKey, city: Text, earlier: List<Attributes> = []) -> Member {
  Member { key, history: History { undated: earlier + [[city]] } }
}

// Returns the attributes of each of the member's version rows.
pub fn versions_of(member: Member) -> List<Attributes> {
  member.history.version_rows(["Unknown"]).map(row => copy row.attributes)
}

test "an unknown key gets one placeholder, with the default attributes" {
  var customers = Dimension(["Unknown"])
  expect customers.look_up(ann) == 1
  expect customers.look_up(bo) == 2
  expect customers.look_up(ann) == 1
  expect customers.members.size == 2
  placeholder = customers.members[0]
  expect placeholder.key == ann and not placeholder.history.is_complete()
  expect versions_of(placeholder) == [["Unknown"]]
}

test "a late member fills its placeholder in place" {
  var customers = Dimension(["Unknown"])
  _ = customers.look_up(ann)
  expect customers.apply(bo, ["Oslo"]) == 2
  expect customers.apply(ann, ["Leeds"]) == 1
  expect customers.members == [complete(ann, "Leeds"), complete(bo, "Oslo")]
}

test "only a change to a complete member opens a version" {
  var customers = Dimension(["Unknown"])
  for city in ["Leeds", "Leeds", "York", "Leeds"] { expect customers.apply(ann, [city]) == 1 }
  expect customers.members == [complete(ann, "Leeds", earlier: [["Leeds"], ["York"]])]
}

test "a real member whose attributes are the defaults isn't a placeholder" {
  var customers = Dimension(["Unknown"])
  _ = customers.look_up(ann)
  _ = customers.apply(ann, ["Unknown"])
  expect customers.members == [complete(ann, "Unknown")]

  _ = customers.apply(ann, ["York"])
  expect customers.members == [complete(ann, "York", earlier: [["Unknown"]])]
}

test "a real dated row fills a placeholder in place, and binds only its own member" {
  var customers = Dimension(["Unknown"])
  _ = customers.look_up(ann)
  expect customers.apply(ann, ["Leeds"], as_of: 5) == 1
  expect customers.members[0].history.is_complete()
  expect versions_of(customers.members[0]) == [["Leeds"]]
  expect customers.refusal(ann, ["York"], 5) == :disagrees
  expect customers.refusal(ann, ["Leeds"], none) == :needs_date
  expect customers.refusal(bo, ["York"], each(5, none)) is none
}

// Ann is the only member, and has had these rows. With none, she's a placeholder.
fn ann_in(rows: Str) -> Dimension {
  var customers = Dimension(["Unknown"])
  _ = customers.look_up(ann)
  for (city, as_of) in history.parse_rows(rows) { _ = customers.apply(ann, city, as_of) }
  customers
}

fn can_follow(was: Str, now: Str) -> Bool { ann_in(now).follows(ann_in(was)) }

test can_follow {
  "", ""                                       => true
  "", "Leeds"                                  => true
  "", "Unknown"                                => true
  "Leeds", "Leeds"                             => true
  "Leeds", "Leeds York"                        => true
  "Leeds York", "Leeds York Hull"              => true
  "Leeds", ""                                  => false  // She's a placeholder again.
  "Unknown", ""                                => false
  "", "Unknown Leeds"                          => false  // She was filled by opening a version.
  "Leeds", "York"                              => false  // Her version was overwritten.
  "Leeds York", "York"                         => false  // Her earlier version was lost.
  "Leeds York", "Leeds"                        => false
  "Leeds York", "Hull York"                    => false
  "Leeds York", "Hull York Bath"               => false

  // A row with an @ is as of that day.
  "", "Leeds@5"                                => true
  "Leeds", "Leeds York@5"                      => true
  "Leeds@4 Leeds@6", "Leeds@4 Leeds@5 Leeds@6" => true
  "Leeds@4 Leeds@6", "Leeds@4 York@5 Leeds@6"  => true
  "", "Unknown@1 Leeds@5"                      => false  // She was filled by opening a version.
  "", "Unknown Leeds@5"                        => false
  "Leeds@5", ""                                => false
  "Leeds@5", "York@5"                          => false
  "Leeds@4 Leeds@5", "Leeds@4"                 => false  // A day was forgotten.
  "Leeds@5", "Hull Leeds@5"                    => false  // An undated row came after a dated one.
  "Hull Leeds@5", "Leeds@5"                    => false
}

fn placeholders(keys: Str) -> Dimension {
  var customers = Dimension(["Unknown"])
  for key in keys.words() { _ = customers.look_up(NaturalKey(Text(key))) }
  customers
}

test "a newer dimension may add members, but not drop or renumber any" {
  was = placeholders("ann bo")
  expect placeholders("ann bo cy").follows(was)
  expect not placeholders("ann").follows(was)
  expect not placeholders("bo ann").follows(was)
}

test "a new member has no earlier version, and the defaults stay as they are" {
  empty = Dimension(["Unknown"])
  expect ann_in("").follows(empty) and ann_in("Leeds").follows(empty)
  expect not ann_in("Unknown Leeds").follows(empty)
  expect not Dimension(["None"]).follows(empty)
}

// Keys as other rules might have saved them. Several are one key today.
table SavedKey | text: Str {
  ann          | "ann"
  ann_loud     | "ANN"
  ann_title    | "Ann"
  bo_loud      | "BO"
  street       | "straße"
}

test "however its keys were saved, no saved member gets a new surrogate" (keys: List<SavedKey>) {
  var saved = Dimension(["Unknown"])
  for key in keys { _ = saved.look_up(NaturalKey(Text(key.text))) }

  var now = renormalised(saved)
  for key in keys {
    today = natural_key.normalise(key.text) else panic("it isn't blank")
    surrogate = now.look_up(today)
    expect surrogate <= saved.members.size
    expect natural_key.normalise(Text(saved.members[surrogate - 1].key)) == today
  }

  // It makes the same choice each time that the warehouse is read.
  expect renormalised(now) == now
}
