// The one task that changes the dimensions during a load. It handles a request at a time, so two
// workers that meet a new key at the same moment can't both make a placeholder for it.
import server/mailbox
import ./dimension { Attributes, Surrogate }
import ./natural_key { NaturalKey }
import ./warehouse { Dimensions, Kind }

// A real member, from a dimension's feed.
pub data Arrival { key: NaturalKey, attributes: Attributes }

// Requests come in batches, since a call to another core costs far more than a lookup.
pub type Request = look_up(Kind, List<NaturalKey>) | deliver(Kind, List<Arrival>)

// A reply has the surrogate of each item in the request.
pub locked port Owner = mailbox.Mailbox<Request, List<Surrogate>>

// Answers requests until the mailbox is closed, and returns the dimensions as they are then.
pub fn serve(take dimensions: Dimensions) -> Dimensions {
  mailbox.serve(Owner, request => match request {
    :look_up(kind, keys) => look_up_all(edit dimensions.of(kind), keys)
    :deliver(kind, arrivals) =>
      arrivals.map(arrival => dimensions.of(kind).receive(arrival.key, arrival.attributes))
  })

  dimensions
}

fn look_up_all(edit members: dimension.Dimension, keys: [NaturalKey]) -> List<Surrogate> {
  claim result.size == keys.size
  claim every at, key in keys { members.surrogates.get(key) == result[at] }

  var surrogates = List<Surrogate>()
  for key in keys { surrogates.push(members.look_up(key)) }
  surrogates
}

// Returns each key's surrogate, which is a placeholder's if its member hasn't arrived.
pub fn look_up(kind: Kind, take keys: List<NaturalKey>) -> List<Surrogate> {
  mailbox.call(Owner, :look_up(kind, keys))
}

// Hands over real members, and returns their surrogates.
pub fn deliver(kind: Kind, take arrivals: List<Arrival>) -> List<Surrogate> {
  mailbox.call(Owner, :deliver(kind, arrivals))
}
