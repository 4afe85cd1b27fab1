// What the feeds have said of one member, and the versions that follow from it.
import bytes { Bytes }
import ./timeline { Attributes }

// `undated` has a version for each change in the feeds, oldest first. A member that no feed has
// listed is a placeholder.
pub data History { undated: List<Attributes> = [] }

pub History is Bytes

pub fn History.is_complete(self) -> Bool { not @undated.is_empty() }

// Takes in a feed's row.
pub fn History.receive(edit self, attributes: Attributes) {
  claim is_after_arrival(self, old self, attributes)

  if @undated.last() != attributes { @undated.push(attributes) }
}

pub spec fn is_after_arrival(now: History, was: History, attributes: Attributes) -> Bool {
  if was.undated.last() == attributes {
    now == was
  } else {
    now.undated == was.undated + [attributes]
  }
}

// Returns the attributes of each version row, oldest first.
pub fn History.versions(self, defaults: Attributes) -> List<Attributes> {
  // A placeholder has one version row, which has the default attributes.
  claim if @is_complete() { result == @undated } else { result == [defaults] }

  if @is_complete() { @undated } else { [defaults] }
}

// No version is lost, and a placeholder isn't filled by opening one.
pub spec fn keeps_history(was: History, now: History) -> Bool {
  was.undated.is_prefix_of(now.undated) and (was.is_complete() or now.undated.size <= 1)
}

// In one load, a member arrives at most once.
pub spec fn is_after_one_load(now: History, was: History) -> Bool {
  now == was or (now.undated.last() is some(latest) and is_after_arrival(now, was, latest))
}

// Returns whether one load could have turned `was` into this.
pub fn History.follows(self, was: History) -> Bool {
  claim result == is_after_one_load(self, was)

  if self == was { return true }
  latest = @undated.last() else return false
  was.undated.last() != latest and @undated[..@undated.size - 1] == was.undated
}
