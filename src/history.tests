const defaults: Attributes = ["Unknown"]

// Reads rows such as "Leeds", which is undated, and "York@5", which is as of day 5.
pub fn parse_rows(rows: Str) -> List<(Attributes, Day?)> {
  rows.words().map(row => {
    (city, day) = row.cut('@')
    attributes: Attributes = [Text(city)]
    (attributes, Day.of(day?.to_int() else Int.max_value()))
  })
}

fn history_of(rows: Str) -> History {
  var history = History {}
  for (attributes, as_of) in parse_rows(rows) {
    if history.refusal(attributes, as_of) is some(refusal) { fail refusal }
    history.apply(attributes, as_of)
  }

  history
}

// Returns the versions in the same form, with those that are never in force in brackets.
fn versions_after(rows: Str) -> Text {
  history = history_of(rows) catch refusal { return refusal.name }
  versions = history.version_rows(defaults).map(row => {
    city = row.attributes[0]
    period = row.period else return "({city})"
    if period.from is some(day) { "{city}@{day}" } else { "{city}" }
  })

  versions.join(" ")
}

test versions_after {
  ""                               => "Unknown"
  "Leeds@5"                        => "Leeds"  // It fills the placeholder.
  "Leeds@5 Leeds@9 Leeds@1"        => "Leeds"
  "Leeds@5 York@1"                 => "York Leeds@5"
  "Leeds@1 York@9 York@5"          => "Leeds York@5"          // A start moves.
  "Leeds@1 Leeds@9 York@5"         => "Leeds York@5 Leeds@9"  // A version splits.
  "Leeds@1 Leeds@9 Leeds@6 York@5" => "Leeds York@5 Leeds@6"
  "Leeds@1 York@9 Hull@5"          => "Leeds Hull@5 York@9"
  "Hull Leeds"                     => "(Hull) Leeds"
  "Hull Leeds Leeds@5"             => "(Hull) Leeds"
  "Hull Leeds Hull@5"              => "(Hull) Leeds Hull@5"
  "Leeds Leeds@5 York@-719528"     => "Leeds York@-719528 Leeds@5"
  "Leeds@5 York@2932896"           => "Leeds York@2932896"
  "Leeds@5 Leeds@5"                => "Leeds"
  "Leeds@5 York@5"                 => "disagrees"
  "Leeds@4 Leeds@5 Leeds@6 York@5" => "disagrees"
  "Leeds@5 Leeds"                  => "needs_date"
}

type City = leeds | york

// Each item is a day's feed, if there is one, and when it's loaded.
type Feeds = List<(City?, u8)> where it.size <= 12

test "dated feeds give the same history in any order, and again" (feeds: Feeds) {
  var rows = List<(Text, u8)>()
  for day, feed in feeds {
    if feed.0 is some(city) { rows.push(("{city.name}@{day} ", feed.1)) }
  }

  undated = each("", "leeds ", "york leeds ")
  in_order = rows.map(row => row.0).join("")
  shuffled = rows.sorted_by(row => row.1).map(row => row.0).join("")
  expect versions_after("{undated}{shuffled}") == versions_after("{undated}{in_order}")
  expect history_of("{undated}{shuffled}{in_order}") == history_of("{undated}{shuffled}")
}
