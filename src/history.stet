// What the feeds' real rows have said of one member, and the versions that follow from it. A stub
// says nothing, and leaves no trace here. Dated versions aren't stored. They're worked out in date
// order, so the order of the loads can't affect them.
import bytes { Bytes }
import ./timeline { Attributes, Day, Timeline, forgets_nothing, is_after_record }

// `undated` has a version for each change in the undated rows, oldest first. They all come before
// the dated rows. A member that has had no real row is a placeholder, even if a stub has listed it.
pub data History { undated: List<Attributes> = [], dated: Timeline = Timeline() }

pub History is Bytes

pub fn History.is_complete(self) -> Bool { not @undated.is_empty() or not @dated.is_empty() }

pub type Refusal = needs_date | disagrees

// Returns why a real row is bad for this member, or none if it can be applied.
pub fn History.refusal(self, attributes: Attributes, as_of: Day?) -> Refusal? {
  claim (result == :needs_date) == (as_of is none and not @dated.is_empty())
  claim (result == :disagrees)
    == (as_of is some(day)
      and any other: Attributes { @dated.says(day, other) and other != attributes })

  match as_of {
    none if not @dated.is_empty() => :needs_date
    some(day) if @dated.said_on(day) is some(said) and said != attributes => :disagrees
    else => none
  }
}

// Applies a feed's real row.
pub fn History.apply(edit self, attributes: Attributes, as_of: Day?) {
  proved require @refusal(attributes, as_of) is none
  claim is_after_apply(self, old self, attributes, as_of)

  if as_of is some(day) {
    @dated.record(day, attributes)
  } else if @undated.last() != attributes {
    @undated.push(attributes)
  }
}

pub spec fn is_after_apply(
  now: History,
  was: History,
  attributes: Attributes,
  as_of: Day?,
) -> Bool {
  if as_of is some(day) {
    now.undated == was.undated and is_after_record(now.dated, was.dated, day, attributes)
  } else if was.undated.last() == attributes {
    now == was
  } else {
    was.dated.is_empty() and now.dated == was.dated and now.undated == was.undated + [attributes]
  }
}

// A version is in force from its first day until the next one's. The first has no `from`, since it
// covers all earlier dates.
pub data Version { from: Day?, attributes: [Text] }

// Returns the versions that are in force on some date, in order.
pub fn History.versions_in_force(self, defaults: Attributes) -> List<Version> {
  claim are_versions_of(result, self, defaults)
  claim every run in @dated.runs {
    any version in result { version.attributes == @dated.distinct[run.said] }
  }

  var versions: List<Version> = [Version { from: none, attributes: @first_in_force(defaults) }]
  for done, run in @dated.runs {
    invariant are_in_date_order(versions)
    invariant every at in 1..versions.size {
      versions[at].from is some(from) and done > 0 and from <= @dated.runs[done - 1].first
    }

    invariant every earlier in @dated.runs[..done] {
      every day in earlier.first..earlier.last + 1 {
        every at, version in versions {
          if is_in_force(versions, at, day) { version.attributes == @dated.distinct[earlier.said] }
        }
      }
    }

    attributes = @dated.distinct[run.said]
    if attributes != versions[versions.size - 1].attributes {
      versions.push(Version { from: run.first, attributes })
    }
  }

  versions
}

fn History.first_in_force(self, defaults: Attributes) -> [Text] {
  claim @starts_with(result, defaults)

  @undated.last() else @dated.earliest() else defaults
}

// Returns the attributes of the version that's in force on this day.
pub fn History.attributes_on(self, day: Day, defaults: Attributes) -> [Text] {
  claim every versions: List<Version> {
    if are_versions_of(versions, self, defaults) {
      every at, version in versions {
        if is_in_force(versions, at, day) { version.attributes == result }
      }
    }
  }

  @dated.latest_by(day) else @first_in_force(defaults)
}

// A version as the tables list it. One that's in force on no date has no period.
pub data VersionRow { number: Int, period: Period?, attributes: [Text] }

// It includes `from`, and not `until`. An end that's none is open.
pub data Period { from: Day?, until: Day? }

// Returns a row for each version. Those that a later undated one replaced are numbered first.
pub fn History.version_rows(self, defaults: Attributes) -> List<VersionRow> {
  claim every at, row in result { row.number == at + 1 }

  // A placeholder has one version row, which has the default attributes.
  claim @is_complete() or (result.size == 1 and result[0].attributes == defaults)
  claim if @is_complete() and @dated.is_empty() { result.size == @undated.size }

  // Filling a placeholder adds no row, and all that any real row has said has one.
  claim if @undated.size + @dated.runs.size <= 1 { result.size == 1 }
  claim every at, attributes in @undated {
    at < result.size and result[at].attributes == attributes
  }

  claim every day: Day, attributes: Attributes {
    result.any(row => row.attributes == attributes) or not @dated.says(day, attributes)
  }

  var rows = List<VersionRow>()
  for done, attributes in @versions_never_in_force() {
    invariant rows.size == done and every at, row in rows { row.attributes == @undated[at] }

    rows.push(VersionRow { number: rows.size + 1, period: none, attributes })
  }

  in_force = @versions_in_force(defaults)
  spec first = rows.size
  for done, version in in_force {
    invariant rows.size == first + done
    invariant every at in 0..first { rows[at].attributes == @undated[at] }
    invariant every at in 0..done { rows[first + at].attributes == in_force[at].attributes }

    period = Period { from: version.from, until: in_force.get(done + 1)?.from }
    rows.push(VersionRow { number: rows.size + 1, period, attributes: version.attributes })
  }

  rows
}

fn History.versions_never_in_force(self) -> [Attributes] {
  if @undated.is_empty() { [] } else { @undated[..@undated.size - 1] }
}

// Nothing that a real row said is lost, and a placeholder isn't filled by opening a version.
pub spec fn keeps_history(was: History, now: History) -> Bool {
  was.undated.is_prefix_of(now.undated)
    and forgets_nothing(was.dated, now.dated)
    and (was.is_complete() or now.undated.size + now.dated.runs.size <= 1)
}

// One load applies at most one real row to a member, from a dated feed or an undated one.
pub spec fn is_after_one_load(now: History, was: History) -> Bool {
  keeps_history(was, now)
    and if now.dated.is_empty() {
      now.undated == was.undated
        or (now.undated.last() is some(latest)
          and was.undated.last() != latest
          and now.undated == was.undated + [latest])
    } else {
      now.undated == was.undated
    }
}

// Returns whether one load could have turned `was` into this.
pub fn History.follows(self, was: History) -> Bool {
  claim result == is_after_one_load(self, was)

  if not @dated.includes(was.dated) { return false }
  if @undated == was.undated { return was.is_complete() or @dated.runs.size <= 1 }
  @dated.is_empty()
    and @undated.last() != was.undated.last()
    and @undated.size == was.undated.size + 1
    and @undated[..was.undated.size] == was.undated
}

// Whether the day is on or after this version's `from`, and before the next one's.
pub spec fn is_in_force(versions: [Version], at: Int, day: Int) -> Bool {
  has_started(versions, at, day) and not has_started(versions, at + 1, day)
}

spec fn has_started(versions: [Version], at: Int, day: Int) -> Bool {
  0 <= at < versions.size and (versions[at].from is not some(from) or from <= day)
}

// The versions start in date order, each on the day of a real row that changed the attributes, and
// on every real row's day the one in force has what that row said.
pub spec fn are_versions_of(versions: [Version], history: History, defaults: Attributes) -> Bool {
  are_in_date_order(versions)
    and history.starts_with(versions[0].attributes, defaults)
    and every at in 1..versions.size {
      versions[at].attributes != versions[at - 1].attributes
        and versions[at].from is some(from)
        and history.dated.says(from, versions[at].attributes)
    }
    and every day: Int, attributes: Attributes {
      if history.dated.says(day, attributes) {
        every at, version in versions {
          if is_in_force(versions, at, day) { version.attributes == attributes }
        }
      }
    }
}

spec fn are_in_date_order(versions: [Version]) -> Bool {
  versions.size > 0 and versions[0].from is none and every b in 1..versions.size {
    versions[b].from is some(later)
      and every a in 1..b { versions[a].from is some(from) and from < later }
  }
}

// The first version in force is the last undated one, or else the earliest dated one.
spec fn History.starts_with(self, attributes: [Text], defaults: Attributes) -> Bool {
  if @undated.last() is some(last) {
    attributes == last
  } else if @dated.is_empty() {
    attributes == defaults
  } else {
    any day: Int {
      @dated.says(day, attributes) and @dated.is_silent_before(day)
    }
  }
}

// On any date, exactly one version of a member is in force.
pub proof fn one_version_is_in_force(history: History, defaults: Attributes, day: Day) {
  claim any at: Int {
    is_in_force(history.versions_in_force(defaults), at, day) and every other: Int {
      other == at or not is_in_force(history.versions_in_force(defaults), other, day)
    }
  }
}

// A dated row only adds to the set of what's been said, and the versions depend on nothing but that
// set and the undated versions. So the same dated feeds give the same history in any order.
pub proof fn order_is_ignored(a: History, b: History, defaults: Attributes) {
  require a.undated == b.undated,
    forgets_nothing(a.dated, b.dated),
    forgets_nothing(b.dated, a.dated)

  claim a.versions_in_force(defaults) == b.versions_in_force(defaults)

  of_a = a.versions_in_force(defaults)
  of_b = b.versions_in_force(defaults)
  versions_are_unique(of_a, of_b, a, defaults, of_a.size)
  versions_are_unique(of_b, of_a, a, defaults, of_b.size)
}

// Two lists of a history's versions agree on their first `count`. Where one starts a version, the
// other's previous one can't still be in force, since it differs from what that day's row said.
proof fn versions_are_unique(
  a: [Version],
  b: [Version],
  history: History,
  defaults: Attributes,
  count: Int,
) {
  require are_versions_of(a, history, defaults), are_versions_of(b, history, defaults)
  require 1 <= count <= a.size
  claim count <= b.size and every at in 0..count { a[at] == b[at] }
  decreases count

  if count > 1 {
    versions_are_unique(a, b, history, defaults, count - 1)
    at = count - 1
    if a[at].from is some(from) {
      prove is_in_force(a, at, from)
      prove not is_in_force(b, at - 1, from)
    }
  }
}
