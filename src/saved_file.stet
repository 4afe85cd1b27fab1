// The bytes of a saved warehouse: a marker, the warehouse, and a CRC-32 of both. Without the
// checksum, one flipped bit could move a sale to another customer and still be read.
import bytes
import crc
import ./warehouse { Warehouse }

const marker: [u8] = "latefacts 2\n"
const checksum_size = 4

// The first release saved the warehouse alone, so its files all start with these bytes, which are
// the header of a record with the fields `dimensions` and `sales`.
const first_release_start: [u8; 5] = [0x82, 0x48, 0x06, 0x2b, 0x90]

pub fn encode(warehouse: Warehouse) -> List<u8> {
  claim is_intact(result)
  claim decode(result) == warehouse

  var file = copy marker
  bytes.encode_to(warehouse, edit file)
  file.put_le32(crc.crc32(0, file))
  file
}

// Returns none if the file is damaged.
pub fn decode(file: [u8]) -> Warehouse? {
  if file.starts_with(first_release_start) { return bytes.try_decode<Warehouse>(file) }
  if not is_intact(file) { return none }
  bytes.try_decode<Warehouse>(file[marker.size..file.size - checksum_size])
}

fn is_intact(file: [u8]) -> Bool {
  end = file.size - checksum_size
  end >= marker.size and file.starts_with(marker) and file.le32(end) == crc.crc32(0, file[..end])
}

// If any one byte of a saved file changes, the file is refused. It isn't taken for one of the first
// release's, either.
pub proof fn a_changed_byte_is_noticed(file: [u8], damaged: [u8], at: Size) {
  require is_intact(file), at < file.size, damaged.size == file.size
  require every i in 0..file.size { (damaged[i] == file[i]) == (i != at) }

  claim decode(damaged) is none

  end = file.size - checksum_size
  if at < end {
    prove damaged[..end] == file[..end].with_item_at(at, damaged[at])
    crc.crc32_shows_change(0, file[..end], at, damaged[at])
  } else {
    prove damaged[..end] == file[..end]
  }
}
