// Wraps bytes so that damage to them shows. An envelope has the size of its contents in 8 bytes,
// then the contents, and then a CRC-32 of both in 4 bytes.

import crc

const header_size = 8
const checksum_size = 4

spec fn is_intact(sealed: [u8]) -> Bool {
  end = sealed.size - checksum_size
  end >= header_size
    and sealed.le64(0) is some(size)
    and size == end - header_size
    and sealed.le32(end) == crc.crc32_of(0, sealed[..end])
}

pub fn seal(contents: [u8]) -> List<u8> {
  claim is_intact(result) and result[header_size..result.size - checksum_size] == contents

  var sealed = List<u8>()
  sealed.reserve(header_size + contents.size + checksum_size)
  sealed.put_le64(u64(contents.size))
  sealed.extend(contents)
  sealed.put_le32(crc.crc32(0, sealed))
  sealed
}

// Returns the contents, or none if the envelope is damaged.
pub fn open(sealed: [u8]) -> [u8]? {
  claim (result is not none) == is_intact(sealed)
  claim if result is some(contents) { contents == sealed[header_size..sealed.size - checksum_size] }

  if sealed.size < header_size + checksum_size { return none }

  end = sealed.size - checksum_size
  if sealed.le64(0) != u64(end - header_size) { return none }
  if sealed.le32(end) != crc.crc32(0, sealed[..end]) { return none }
  sealed[header_size..end]
}

pub proof fn opens_to_its_contents(contents: [u8]) {
  claim open(seal(contents)) is some(opened) and opened == contents
}

pub proof fn is_refused_if_cut_or_extended(sealed: [u8], longer: [u8]) {
  require sealed.size < longer.size and longer[..sealed.size] == sealed

  // Whichever of the two is genuine, the other is refused.
  claim open(sealed) is none or open(longer) is none
}

pub proof fn is_refused_if_a_byte_changes(sealed: [u8], changed: [u8], at: Size, byte: u8) {
  require at < sealed.size and byte != sealed[at] and changed == sealed.with_item_at(at, byte)
  claim open(sealed) is none or open(changed) is none

  end = sealed.size - checksum_size
  if at < end { crc.crc32_shows_change(0, sealed[..end], at, byte) }
}
