// The one task that changes the dimensions during a load. It handles a request at a time, so two
// workers that meet a new key at the same moment can't both make a placeholder for it.
import server/mailbox
import ./dimension { Dimension, Member, Surrogate, is_after_one_load }
import ./history { History, is_after_apply }
import ./natural_key { NaturalKey }
import ./timeline { Attributes, Day }
import ./warehouse { Dimensions, Kind }

// A row of a dimension's feed. A stub has no attributes, and only names its member, as a sale does.
// `as_of` is the feed's date, if it has one.
pub data FeedRow { key: NaturalKey, attributes: Attributes?, as_of: Day? = none }

// Requests come in batches, since a call to another core costs far more than a lookup.
pub type Request = look_up(Kind, List<NaturalKey>) | apply(Kind, List<FeedRow>)

// A reply has the surrogate of each item in the request.
pub locked port Owner = mailbox.Mailbox<Request, List<Surrogate>>

// Answers requests until the mailbox is closed, and returns the dimensions as they are then.
pub fn serve(take dimensions: Dimensions) -> Dimensions {
  // No answer goes stale, whatever requests come after it.
  claim every answer(_, request) returned reply { is_true_of(result, request, reply) }

  // It answers the request that it was given, and sends that answer back.
  claim before answer(_, request) {
    last Owner.next_request returned some((_, received)) and received == request
  }

  claim before Owner.reply(_, reply) { last answer returned given and given == reply }

  mailbox.serve(Owner, request => answer(edit dimensions, request))
  dimensions
}

fn answer(edit dimensions: Dimensions, request: Request) -> List<Surrogate> {
  claim is_true_of(dimensions, request, result)

  // Every earlier answer stays true.
  claim every asked: Request, reply: List<Surrogate> {
    if is_true_of(old dimensions, asked, reply) { is_true_of(dimensions, asked, reply) }
  }

  // Only the dimension that it names changes.
  claim every kind: Kind {
    match request {
      :look_up(named, keys) if named == kind =>
        only_adds_placeholders((old dimensions).of(kind), dimensions.of(kind), keys)
      :apply(named, rows) if named == kind =>
        only_applies_rows((old dimensions).of(kind), dimensions.of(kind), rows)
      else => identical(dimensions.of(kind), (old dimensions).of(kind))
    }
  }

  match request {
    :look_up(kind, keys) => look_up_all(edit dimensions.of(kind), keys)
    :apply(kind, rows) => apply_all(edit dimensions.of(kind), rows)
  }
}

fn look_up_all(edit members: Dimension, keys: [NaturalKey]) -> List<Surrogate> {
  claim answers_look_up(members, keys, result)
  claim only_adds_placeholders(old members, members, keys)

  var surrogates = List<Surrogate>()
  for key in keys { surrogates.push(members.look_up(key)) }
  surrogates
}

fn apply_all(edit members: Dimension, rows: [FeedRow]) -> List<Surrogate> {
  claim answers_apply(members, rows, result)
  claim only_applies_rows(old members, members, rows)

  // Without a real row, no member gains a version, becomes complete or goes back to waiting.
  claim every key: NaturalKey {
    members.history_of(key) == (old members).history_of(key)
      or rows.any(row => row.key == key and row.attributes is not none)
  }

  var surrogates = List<Surrogate>()
  for done, row in rows {
    // Stating this makes the proof quicker and steadier.
    invariant only_applies_rows(old members, members, rows[..done])

    surrogates.push(match row.attributes {
      none => members.look_up(row.key)
      // allow(slow-guard): checking that it isn't refused is a binary search of one member's runs.
      some(real) => members.apply(row.key, real, row.as_of)
    })
  }

  surrogates
}

// Returns each key's surrogate, which is a placeholder's if its member hasn't arrived.
pub fn look_up(kind: Kind, take keys: List<NaturalKey>) -> List<Surrogate> {
  mailbox.call(Owner, :look_up(kind, keys))
}

// Applies a feed's rows, and returns their members' surrogates. No row may be one that its
// dimension refuses.
pub fn apply(kind: Kind, take rows: List<FeedRow>) -> List<Surrogate> {
  mailbox.call(Owner, :apply(kind, rows))
}

// Whether the reply has the surrogate that these dimensions have for each item in the request, and
// each feed's row in it has been applied.
pub spec fn is_true_of(dimensions: Dimensions, request: Request, reply: [Surrogate]) -> Bool {
  match request {
    :look_up(kind, keys) => answers_look_up(dimensions.of(kind), keys, reply)
    :apply(kind, rows) => answers_apply(dimensions.of(kind), rows, reply)
  }
}

spec fn answers_look_up(members: Dimension, keys: [NaturalKey], reply: [Surrogate]) -> Bool {
  reply.size == keys.size and every at, key in keys { members.surrogates.get(key) == reply[at] }
}

spec fn answers_apply(members: Dimension, rows: [FeedRow], reply: [Surrogate]) -> Bool {
  reply.size == rows.size and every at, row in rows {
    members.surrogates.get(row.key) == reply[at] and is_applied(row, members)
  }
}

// What's true from the moment that a row is applied, whatever comes later. Its member has a
// surrogate. A real row's is complete, and if the feed was dated, has its attributes on that date.
pub spec fn is_applied(row: FeedRow, members: Dimension) -> Bool {
  history = members.history_of(row.key)
  members.surrogates.has(row.key)
    and if row.attributes is some(real) {
      history.is_complete() and if row.as_of is some(day) { history.dated.says(day, real) }
    }
}

// The rest of these compare a dimension just before one request with the same one just after it.
spec fn only_adds_placeholders(was: Dimension, now: Dimension, keys: [NaturalKey]) -> Bool {
  was.members.is_prefix_of(now.members) and every at in was.members.size..now.members.size {
    not now.members[at].history.is_complete() and keys.has(now.members[at].key)
  }
}

// Only the rows' members change or are added. If none is there twice, each has the attributes that
// it came with, and any placeholder of theirs was filled in place.
spec fn only_applies_rows(was: Dimension, now: Dimension, rows: [FeedRow]) -> Bool {
  now.members.size >= was.members.size
    and every at, member in now.members {
      was.members.get(at) == member
        or rows.any(row => row.key == member.key and explains_change(row, was, member))
    }
    and if has_each_key_once(rows) {
      is_after_one_load(now, was) and every row in rows { has_exact_effect(row, was, now) }
    }
}

// Whether a member that changed or is new could owe that to this row, even among others for its
// key. A real row leaves it complete, and a stub can only add a placeholder for a new key.
spec fn explains_change(row: FeedRow, was: Dimension, member: Member) -> Bool {
  if row.attributes is none {
    not was.surrogates.has(member.key) and member.history == History {}
  } else {
    member.history.is_complete()
  }
}

// Whether the member's history is just what this row alone makes it. A stub leaves it as it was.
spec fn has_exact_effect(row: FeedRow, was: Dimension, now: Dimension) -> Bool {
  now.surrogates.has(row.key) and match row.attributes {
    none => now.history_of(row.key) == was.history_of(row.key)
    some(real) => is_after_apply(now.history_of(row.key), was.history_of(row.key), real, row.as_of)
  }
}

pub spec fn has_each_key_once(rows: [FeedRow]) -> Bool {
  every b in 0..rows.size {
    every a in 0..b { rows[a].key != rows[b].key }
  }
}
