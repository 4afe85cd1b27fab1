// What the feeds have said of one member, and the versions that follow from it. Dated versions
// aren't stored. They're worked out in date order, so the order of the loads can't affect them.
import bytes { Bytes }
import ./timeline { Attributes, Day, Timeline, forgets_nothing, is_after_record }

// `undated` has a version for each change in the undated feeds, oldest first. They all come before
// the dated feeds. A member that no feed has listed is a placeholder.
pub data History { undated: List<Attributes> = [], dated: Timeline = Timeline() }

pub History is Bytes

pub fn History.is_complete(self) -> Bool { not @undated.is_empty() or not @dated.is_empty() }

pub type Refusal = needs_date | disagrees

// Returns why a feed's row is bad for this member, or none if it can be taken in.
pub fn History.refusal(self, attributes: Attributes, as_of: Day?) -> Refusal? {
  claim (result == :needs_date) == (as_of is none and not @dated.is_empty())
  claim (result == :disagrees)
    == (as_of is some(day)
      and any other: Attributes { @dated.says(day, other) and other != attributes })

  match as_of {
    none if not @dated.is_empty() => :needs_date
    some(day) if @dated.said_on(day) is some(said) and said != attributes => :disagrees
    else => none
  }
}

// Takes in a feed's row.
pub fn History.receive(edit self, attributes: Attributes, as_of: Day?) {
  require @refusal(attributes, as_of) is none
  claim is_after_arrival(self, old self, attributes, as_of)

  if as_of is some(day) {
    @dated.record(day, attributes)
  } else if @undated.last() != attributes {
    @undated.push(attributes)
  }
}

pub spec fn is_after_arrival(
  now: History,
  was: History,
  attributes: Attributes,
  as_of: Day?,
) -> Bool {
  if as_of is some(day) {
    now.undated == was.undated and is_after_record(now.dated, was.dated, day, attributes)
  } else if was.undated.last() == attributes {
    now == was
  } else {
    was.dated.is_empty() and now.dated == was.dated and now.undated == was.undated + [attributes]
  }
}

// A version is in force from its first day until the next one's. The first has no `from`, since it
// covers all earlier dates.
pub data Version { from: Day?, attributes: Attributes }

// Returns the versions that are in force on some date, in order.
pub fn History.versions_in_force(self, defaults: Attributes) -> List<Version> {
  var versions: List<Version> = [Version { from: none, attributes: @first_in_force(defaults) }]
  for run in @dated.runs {
    attributes = @dated.distinct[run.said]
    if attributes != versions[versions.size - 1].attributes {
      versions.push(Version { from: run.first, attributes })
    }
  }

  versions
}

fn History.first_in_force(self, defaults: Attributes) -> [Text] {
  @undated.last() else @dated.earliest() else defaults
}

// Returns the attributes of the version that's in force on this day.
pub fn History.attributes_on(self, day: Day, defaults: Attributes) -> [Text] {
  @dated.latest_by(day) else @first_in_force(defaults)
}

// Returns the versions that are in force on no date. They're numbered before the others.
pub fn History.versions_never_in_force(self) -> [Attributes] {
  if @undated.is_empty() { [] } else { @undated[..@undated.size - 1] }
}

// Returns the attributes of each version row, in the order of their numbers.
pub fn History.versions(self, defaults: Attributes) -> List<Attributes> {
  // A placeholder has one version row, which has the default attributes.
  claim @is_complete() or result == [defaults]
  claim @undated.is_prefix_of(result)
  claim if @is_complete() and @dated.is_empty() { result == @undated }

  var rows = copy @versions_never_in_force()
  for version in take @versions_in_force(defaults) { rows.push(version.attributes) }
  rows
}

// Nothing that a feed said is lost, and a placeholder isn't filled by opening a version.
pub spec fn keeps_history(was: History, now: History) -> Bool {
  was.undated.is_prefix_of(now.undated)
    and forgets_nothing(was.dated, now.dated)
    and (was.is_complete() or now.undated.size + now.dated.runs.size <= 1)
}

// In one load, a member arrives at most once, and from a dated feed or an undated one.
pub spec fn is_after_one_load(now: History, was: History) -> Bool {
  keeps_history(was, now)
    and if now.dated.is_empty() {
      now.undated == was.undated
        or (now.undated.last() is some(latest)
          and was.undated.last() != latest
          and now.undated == was.undated + [latest])
    } else {
      now.undated == was.undated
    }
}

// Returns whether one load could have turned `was` into this.
pub fn History.follows(self, was: History) -> Bool {
  claim result == is_after_one_load(self, was)

  if not @dated.includes(was.dated) { return false }
  if @undated == was.undated { return was.is_complete() or @dated.runs.size <= 1 }
  @dated.is_empty()
    and @undated.last() != was.undated.last()
    and @undated.size == was.undated.size + 1
    and @undated[..was.undated.size] == was.undated
}
