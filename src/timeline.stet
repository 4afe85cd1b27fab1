// What the real rows of dated feeds have said of one member, day by day. A stub's day isn't
// remembered, but every other has to be, and not just the changes, because a late row may fall
// between two of them or disagree with one.
import bytes { Bytes }
import time

pub type Day = time.DayNumber

// A member's value for each of its dimension's attribute columns, in order.
pub type Attributes = List<Text>

// Consecutive days on which the rows all said the same. `said` is a position in `distinct`.
pub data Run { first: Day, last: Day, said: Size } where first <= last

// A year of daily feeds takes one run for each change or missed day, and no repeated text.
pub type Timeline {
  pub readonly distinct: List<Attributes> = [],
  pub readonly runs: List<Run> = [],
}
  claim every run in @runs { run.said < @distinct.size }
  claim every at in 1..@runs.size { @runs[at - 1].last < @runs[at].first }
  claim every at in 1..@runs.size { not are_joinable(@runs[at - 1], @runs[at], @distinct) }

pub Timeline is Bytes

pub fn Timeline.new() -> Timeline { Timeline {} }

pub fn Timeline.is_empty(self) -> Bool { @runs.is_empty() }

// Whether a real row for this day gave the member these attributes.
pub spec fn Timeline.says(self, day: Int, attributes: [Text]) -> Bool {
  any run in @runs {
    run.first <= day <= run.last and @distinct[run.said] == attributes
  }
}

// Returns none if the member has had no real row for this day, even if a stub listed it.
pub fn Timeline.said_on(self, day: Day) -> [Text]? {
  claim every attributes: Attributes { (result == attributes) == @says(day, attributes) }

  run = try @runs.get(@position_of(day))
  if run.first <= day { @distinct[run.said] } else { none }
}

// Returns what the earliest real row said.
pub fn Timeline.earliest(self) -> [Text]? {
  claim (result is none) == @is_empty()
  claim if result is some(attributes) {
    any day: Int { @says(day, attributes) and @is_silent_before(day) }
  }

  run = try @runs.first()
  prove @says(run.first, @distinct[run.said]) and @is_silent_before(run.first)
  @distinct[run.said]
}

pub spec fn Timeline.is_silent_before(self, day: Int) -> Bool {
  every earlier: Int, attributes: Attributes { earlier >= day or not @says(earlier, attributes) }
}

// Returns what was said on this day, or else by the latest real row before it.
pub fn Timeline.latest_by(self, day: Day) -> [Text]? {
  claim match result {
    none => @is_silent_before(day + 1)
    some(attributes) => any latest: Int { @says(latest, attributes) and @is_latest_by(latest, day) }
  }

  if @said_on(day) is some(said) { return said }
  run = try @runs.get(@position_of(day) - 1)
  prove @says(run.last, @distinct[run.said]) and @is_latest_by(run.last, day)
  @distinct[run.said]
}

pub spec fn Timeline.is_latest_by(self, latest: Int, day: Int) -> Bool {
  latest <= day and every later: Int, attributes: Attributes {
    not (latest < later <= day and @says(later, attributes))
  }
}

// Returns the position of the run that has this day, or else of the first run after it.
fn Timeline.position_of(self, day: Day) -> Int {
  claim 0 <= result <= @runs.size
  claim every at, run in @runs { (run.last < day) == (at < result) }
  claim every at, run in @runs { at <= result or day < run.first }

  @runs.partition_point(run => run.last < day)
}

// Remembers what a real row said. If that's known already, nothing changes.
pub fn Timeline.record(edit self, day: Day, attributes: Attributes) {
  proved require @said_on(day) is none or @said_on(day) == attributes
  claim is_after_record(self, old self, day, attributes)

  if @said_on(day) is not none { return }
  at = @position_of(day)
  said = @distinct.find(attributes) else @distinct.size
  if said == @distinct.size { @distinct.push(attributes) }

  @runs.insert(at, Run { first: day, last: day, said })
  join_to_previous(edit @runs, @distinct, at + 1)
  join_to_previous(edit @runs, @distinct, at)
}

fn join_to_previous(edit runs: List<Run>, distinct: [Attributes], at: Int) {
  if 0 < at < runs.size and are_joinable(runs[at - 1], runs[at], distinct) {
    runs[at - 1].last = runs[at].last
    _ = runs.remove(at)
  }
}

fn are_joinable(earlier: Run, later: Run, distinct: [Attributes]) -> Bool {
  earlier.last + 1 == later.first and distinct[earlier.said] == distinct[later.said]
}

// It says what it said before, and this, and nothing else.
pub spec fn is_after_record(
  now: Timeline,
  was: Timeline,
  day: Day,
  attributes: Attributes,
) -> Bool {
  every any_day: Int, said: Attributes {
    now.says(any_day, said) == (was.says(any_day, said) or (any_day == day and said == attributes))
  }
    and (now == was or not was.says(day, attributes))
    and (now.runs.size == 1 or not was.is_empty())
}

pub spec fn forgets_nothing(was: Timeline, now: Timeline) -> Bool {
  every day: Int, attributes: Attributes {
    now.says(day, attributes) or not was.says(day, attributes)
  }
}

// Returns whether this says all that `was` did.
pub fn Timeline.includes(self, was: Timeline) -> Bool {
  claim result == forgets_nothing(was, self)

  was.runs.all(run => @says_throughout(run.first, run.last, was.distinct[run.said]))
}

// Runs are as long as they can be, so these days would all be in one.
fn Timeline.says_throughout(self, first: Day, last: Day, attributes: Attributes) -> Bool {
  require first <= last
  claim result == every day in first..last + 1 { @says(day, attributes) }

  at = @position_of(first)
  if @said_on(first) != attributes { return false }
  last <= @runs[at].last
}
