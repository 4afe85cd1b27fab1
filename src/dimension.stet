// A dimension's members, and the rules for their surrogates and placeholders.
import bytes { Bytes }
import ./history { History, Refusal, is_after_apply, keeps_history }
import ./natural_key { NaturalKey }
import ./timeline { Attributes, Day }

// Surrogates count from 1 in each dimension.
pub type Surrogate = Int where it >= 1

pub data Member { key: NaturalKey, history: History }

pub Member is Bytes {
  version = 2

  fn upgrade(take old: MemberV1) -> Member {
    undated: List<Attributes> = if old.is_complete { old.earlier + [old.attributes] } else { [] }
    Member { key: old.key, history: History { undated } }
  }
}

// A member as it was saved before versions had dates. `attributes` was its current version, and
// `earlier` had its other ones. The `where` keeps damage from turning one into a placeholder.
data MemberV1 {
  key: NaturalKey,
  attributes: Attributes,
  earlier: List<Attributes>,
  is_complete: Bool,
} where is_complete or (earlier.is_empty() and attributes.all(cell => cell == "Unknown"))

pub MemberV1 is Bytes

// A member's surrogate is its position in `members`, counting from 1.
pub type Dimension {
  pub readonly defaults: Attributes,
  pub readonly members: List<Member>,
  pub readonly surrogates: Map<NaturalKey, Surrogate>,
}
  // Each key leads to its own member, and each member is found by its key.
  claim every key, surrogate in @surrogates {
    surrogate <= @members.size and @members[surrogate - 1].key == key
  }
  claim every at, member in @members { @surrogates.get(member.key) == at + 1 }

  claim every method { loses_nothing(old self, self) }

pub Dimension is Bytes

// No member is removed or renumbered, becomes a placeholder again or loses a version, and no
// placeholder is filled by opening a version.
pub spec fn loses_nothing(was: Dimension, now: Dimension) -> Bool {
  now.defaults == was.defaults
    and now.members.size >= was.members.size
    and every at, member in was.members {
      now.members[at].key == member.key and keeps_history(member.history, now.members[at].history)
    }
    and every at in was.members.size..now.members.size {
      keeps_history(History {}, now.members[at].history)
    }
}

// No customer or product is ever listed under two surrogates.
pub proof fn no_key_has_two_members(dimension: Dimension, a: Size, b: Size) {
  require a < b < dimension.members.size

  claim dimension.members[a].key != dimension.members[b].key
}

pub fn Dimension.new(take defaults: Attributes) -> Dimension {
  Dimension { defaults, members: [], surrogates: Map() }
}

// Returns the member that has this surrogate.
pub fn Dimension.member(self, surrogate: Surrogate) -> read Member {
  require surrogate <= @members.size
  claim @surrogates.get(result.key) == surrogate

  @members[surrogate - 1]
}

// Returns the key's surrogate, and makes a placeholder if the key is new.
pub fn Dimension.look_up(edit self, key: NaturalKey) -> Surrogate {
  claim @surrogates.get(key) == result and @defaults == old @defaults
  claim if (old @surrogates).get(key) is some(known) {
    result == known and identical(self, old self)
  } else {
    @members == old @members + [Member { key, history: History {} }]
  }

  if @surrogates.get(key) is some(known) { return known }
  @members.push(Member { key, history: History {} })
  @surrogates[key] = @members.size
  @members.size
}

// Returns why a real row is bad, given those that were loaded before it. A stub clashes with none.
pub fn Dimension.refusal(self, key: NaturalKey, attributes: Attributes, as_of: Day?) -> Refusal? {
  claim result == @history_of(key).refusal(attributes, as_of)

  known = try @surrogates.get(key)
  @member(known).history.refusal(attributes, as_of)
}

// Applies a real row from the dimension's feed, and returns its member's surrogate.
pub fn Dimension.apply(
  edit self,
  key: NaturalKey,
  attributes: Attributes,
  as_of: Day? = none,
) -> Surrogate {
  require @refusal(key, attributes, as_of) is none
  claim @surrogates.get(key) == result
  claim @members[result - 1].history.is_complete()
  claim every at, was in old @members { at == result - 1 or @members[at] == was }
  claim is_after_apply(@history_of(key), (old self).history_of(key), attributes, as_of)
  claim if (old @surrogates).get(key) is some(known) {
    result == known and @members.size == (old @members).size
  } else {
    result == @members.size and @members.size == (old @members).size + 1
  }

  surrogate = @look_up(key)
  @members[surrogate - 1].history.apply(attributes, as_of)
  surrogate
}

// A key that's new has no history, like a placeholder.
pub spec fn Dimension.history_of(self, key: NaturalKey) -> History {
  if @surrogates.get(key) is some(known) { @members[known - 1].history } else { History {} }
}

// Normalises a saved dimension's keys again, so that today's lookups find the members that were
// saved. If two come to the same key, one keeps its old key, since their sales can't be moved.
pub fn renormalised(take saved: Dimension) -> Dimension {
  claim is_renormalised(result, old saved)

  Dimension { defaults, members: saved_members, surrogates: saved_surrogates } = take saved
  var members = saved_members, surrogates = saved_surrogates
  for at in 0..members.size {
    key = natural_key.renormalise(members[at].key)
    if key == members[at].key or surrogates.has(key) { continue }
    _ = surrogates.swap_remove(members[at].key)
    surrogates[key] = at + 1
    members[at].key = key
  }

  Dimension { defaults, members, surrogates }
}

// Every member has the surrogate and the versions that it had, and at most its key is respelled.
pub spec fn is_renormalised(now: Dimension, was: Dimension) -> Bool {
  now.defaults == was.defaults
    and now.members.size == was.members.size
    and every at, member in was.members {
      now.members[at] == member
        or now.members[at] == Member { ..member, key: natural_key.renormalise(member.key) }
    }
}

// A load may look up any keys, but applies at most one real row to each member.
pub spec fn is_after_one_load(now: Dimension, was: Dimension) -> Bool {
  now.defaults == was.defaults
    and now.members.size >= was.members.size
    and every at, member in now.members {
      if was.members.get(at) is some(before) {
        member.key == before.key and history.is_after_one_load(member.history, before.history)
      } else {
        history.is_after_one_load(member.history, History {})
      }
    }
}

// Returns whether one load could have turned `was` into this.
pub fn Dimension.follows(self, was: Dimension) -> Bool {
  claim result == is_after_one_load(self, was)
  claim if result { loses_nothing(was, self) }

  @defaults == was.defaults
    and @members.size >= was.members.size
    and every at, member in was.members {
      @members[at].key == member.key and @members[at].history.follows(member.history)
    }
    and @members[was.members.size..].all(member => member.history.follows(History {}))
}
