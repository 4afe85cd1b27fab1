// With so few days and cities, feeds often touch, repeat and disagree.
type FeedDay = Day where 0 <= it <= 7
type City = leeds | york | hull

fn in_city(city: City) -> Attributes { [Text(city.name)] }

test "a timeline remembers just what each day's first feed said" (feeds: List<(FeedDay, City)>) {
  var timeline = Timeline(), model = Map<Day, Attributes>()
  for (day, city) in feeds {
    was = copy timeline
    is_new = not model.has(day)
    timeline.record(day, model.get_or_insert(day, in_city(city)))
    expect timeline.includes(was) and was.includes(timeline) == not is_new
    expect is_new or timeline == was
    for any_day in -1..=8 { expect timeline.said_on(any_day) == model.get(any_day) }
  }
}

test "a year of daily feeds takes a run for each change, in whatever order they come" {
  stride = each(1, 2, 101, 364)
  var timeline = Timeline()
  for n in 0..365 {
    day = n * stride % 365
    timeline.record(day, in_city(if 100 <= day < 200 { :york } else { :leeds }))
  }

  expect timeline.runs.map(run => (run.first, run.last)) == [(0, 99), (100, 199), (200, 364)]
  expect timeline.distinct.size == 2
}

test "a timeline doesn't include one that says something else on the same day" {
  var leeds = Timeline(), york = Timeline()
  leeds.record(3, in_city(:leeds))
  york.record(3, in_city(:york))
  expect not york.includes(leeds)
}
