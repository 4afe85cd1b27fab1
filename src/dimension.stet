// A dimension's members, and the rules for placeholders, fills and versions.
import bytes { Bytes }
import ./natural_key { NaturalKey }

// Surrogates count from 1 in each dimension.
pub type Surrogate = Int where it >= 1

// A member's value for each of its dimension's attribute columns, in order.
pub type Attributes = List<Text>

// `attributes` is the member's current version row, and `earlier` has its other ones, oldest first.
// A member that isn't complete is a placeholder.
pub data Member {
  key: NaturalKey,
  attributes: Attributes,
  earlier: List<Attributes>,
  is_complete: Bool,
}

// A member's surrogate is its position in `members`, counting from 1.
pub type Dimension {
  pub readonly defaults: Attributes,
  pub readonly members: List<Member>,
  pub readonly surrogates: Map<NaturalKey, Surrogate>,
}
  // Each key leads to its own member, and each member is found by its key.
  claim every key, surrogate in @surrogates {
    surrogate <= @members.size and @members[surrogate - 1].key == key
  }
  claim every at, member in @members { @surrogates.get(member.key) == at + 1 }

  // A placeholder has one version row, which has the default attributes.
  claim every member in @members {
    member.is_complete or (member.attributes == @defaults and member.earlier.is_empty())
  }

  claim every method { loses_nothing(old self, self) }

pub Dimension is Bytes

// No member is removed or renumbered, becomes a placeholder again or loses a version, and no
// placeholder is filled by opening a version.
pub spec fn loses_nothing(was: Dimension, now: Dimension) -> Bool {
  now.defaults == was.defaults
    and now.members.size >= was.members.size
    and every at, member in was.members { keeps_history(member, now.members[at]) }
    and every at in was.members.size..now.members.size { now.members[at].earlier.is_empty() }
}

spec fn keeps_history(was: Member, now: Member) -> Bool {
  now.key == was.key
    and if was.is_complete {
      now.is_complete
        and (was.earlier + [was.attributes]).is_prefix_of(now.earlier + [now.attributes])
    } else {
      now.earlier.is_empty()
    }
}

// No customer or product is ever listed under two surrogates.
pub proof fn no_key_has_two_members(dimension: Dimension, a: Size, b: Size) {
  require a < b < dimension.members.size

  claim dimension.members[a].key != dimension.members[b].key
}

pub fn Dimension.new(take defaults: Attributes) -> Dimension {
  Dimension { defaults, members: [], surrogates: Map() }
}

// Returns the key's surrogate, and makes a placeholder if the key is new.
pub fn Dimension.look_up(edit self, key: NaturalKey) -> Surrogate {
  claim @surrogates.get(key) == result and @defaults == old @defaults
  claim if (old @surrogates).get(key) is some(known) {
    result == known and identical(self, old self)
  } else {
    @members
      == old @members + [Member { key, attributes: @defaults, earlier: [], is_complete: false }]
  }

  if @surrogates.get(key) is some(known) { return known }
  @members.push(Member { key, attributes: @defaults, earlier: [], is_complete: false })
  @surrogates[key] = @members.size
  @members.size
}

// Takes in a real member from the dimension's feed, and returns its surrogate.
pub fn Dimension.receive(edit self, key: NaturalKey, attributes: Attributes) -> Surrogate {
  claim @surrogates.get(key) == result
  claim @members[result - 1].is_complete and @members[result - 1].attributes == attributes
  claim every at, was in old @members { at == result - 1 or @members[at] == was }
  claim if (old @surrogates).get(key) is some(known) {
    result == known
      and @members.size == (old @members).size
      and is_after_arrival(@members[known - 1], (old @members)[known - 1], attributes)
  } else {
    @members == old @members + [Member { key, attributes, earlier: [], is_complete: true }]
  }

  // A placeholder's defaults never end up in a member's history.
  claim every at, was in old @members { was.is_complete or @members[at].earlier.is_empty() }

  surrogate = @look_up(key)
  edit member = @members[surrogate - 1]
  if not member.is_complete {
    member.attributes = attributes
    member.is_complete = true
  } else if member.attributes != attributes {
    member.earlier.push(replace(edit member.attributes, attributes))
  }

  surrogate
}

spec fn is_after_arrival(now: Member, was: Member, attributes: Attributes) -> Bool {
  if not was.is_complete {
    now == Member { ..was, attributes, is_complete: true }
  } else if was.attributes == attributes {
    now == was
  } else {
    now == Member { ..was, attributes, earlier: now.earlier }
      and now.earlier == was.earlier + [was.attributes]
  }
}

// Normalises a saved dimension's keys again, so that today's lookups find the members that were
// saved. If two come to the same key, one keeps its old key, since their sales can't be moved.
pub fn renormalised(take saved: Dimension) -> Dimension {
  claim is_renormalised(result, old saved)

  Dimension { defaults, members: saved_members, surrogates: saved_surrogates } = take saved
  var members = saved_members, surrogates = saved_surrogates
  for at in 0..members.size {
    key = natural_key.renormalise(members[at].key)
    if key == members[at].key or surrogates.has(key) { continue }
    _ = surrogates.swap_remove(members[at].key)
    surrogates[key] = at + 1
    members[at].key = key
  }

  Dimension { defaults, members, surrogates }
}

// Every member has the surrogate and the versions that it had, and at most its key is respelled.
pub spec fn is_renormalised(now: Dimension, was: Dimension) -> Bool {
  now.defaults == was.defaults
    and now.members.size == was.members.size
    and every at, member in was.members {
      now.members[at] == member
        or now.members[at] == Member { ..member, key: natural_key.renormalise(member.key) }
    }
}

// A load may look up any keys, but each member arrives at most once.
pub spec fn is_after_one_load(now: Dimension, was: Dimension) -> Bool {
  now.defaults == was.defaults
    and now.members.size >= was.members.size
    and every at, member in now.members {
      if was.members.get(at) is some(before) {
        member == before or is_after_arrival(member, before, member.attributes)
      } else {
        member.earlier.is_empty()
      }
    }
}

// Returns whether one load could have turned `was` into this.
pub fn Dimension.follows(self, was: Dimension) -> Bool {
  claim result == is_after_one_load(self, was)
  claim if result { loses_nothing(was, self) }

  @defaults == was.defaults
    and @members.size >= was.members.size
    and every at, member in was.members { @members[at].follows(member) }
    and @members[was.members.size..].all(member => member.earlier.is_empty())
}

fn Member.follows(self, was: Member) -> Bool {
  if @key != was.key { return false }
  if not was.is_complete { return @earlier.is_empty() }
  if not @is_complete { return false }
  if @attributes == was.attributes { return @earlier == was.earlier }
  @earlier == was.earlier + [was.attributes]
}
