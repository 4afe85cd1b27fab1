// Both files hold the same three sales, for three customers.
const first_release: [u8] = embed "golden/first_release.bin"
const with_checksum: [u8] = embed "golden/with_checksum.bin"

test "what each release saved can be read" {
  saved = decode(each(first_release, with_checksum)) else panic("it isn't damaged")
  expect saved.sales.map((id, fact) => "{id} {fact.customer} {fact.product} {fact.amount}")
    == ["s1 1 1 1.00", "s2 2 1 2.00", "s3 3 2 3.00"]
  customers = saved.dimensions.customers
  expect customers.members.map(member => "{member.key}") == ["ann", "bo", "cy"]
  expect customers.members.map(member => member.history.undated)
    == [[["Ann", "Leeds", "UK"], ["Ann", "York", "UK"]], [], []]

  // It's written back with a checksum, whichever it was.
  expect is_intact(encode(saved)) and decode(encode(saved)) == decode(with_checksum)
}

// With no checksum, only the member's own fields can show this damage.
test "damage to a first-release file doesn't make a complete member a placeholder" {
  for at in 0..first_release.size {
    for bit in 0..8 {
      var damaged = copy first_release
      damaged[at] ^= u8(1) << bit
      saved = decode(damaged) else continue
      expect saved.dimensions.customers.members[0].history.is_complete()
    }
  }
}

test "a file with any bit flipped is refused" {
  for at in 0..with_checksum.size {
    for bit in 0..8 {
      var damaged = copy with_checksum
      damaged[at] ^= u8(1) << bit
      expect decode(damaged) is none
    }
  }
}

test "a file that's cut short or has more bytes is refused" {
  file = each(first_release, with_checksum)
  for size in 0..file.size { expect decode(file[..size]) is none }
  expect decode(concat([file, [0]])) is none
}
