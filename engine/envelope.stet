// Wraps bytes so that damage to them shows. An envelope has the size of its contents in 8 bytes,
// then the contents, and then a CRC-32 of both in 4 bytes.

import crc

const header_size = 8
const checksum_size = 4

pub fn seal(contents: [u8]) -> List<u8> {
  var sealed = List<u8>()
  sealed.reserve(header_size + contents.size + checksum_size)
  sealed.put_le64(u64(contents.size))
  sealed.extend(contents)
  sealed.put_le32(crc.crc32(0, sealed))
  sealed
}

// Returns the contents, or none if the envelope is damaged.
pub fn open(sealed: [u8]) -> [u8]? {
  if sealed.size < header_size + checksum_size { return none }

  end = sealed.size - checksum_size
  if sealed.le64(0) != u64(end - header_size) { return none }
  if sealed.le32(end) != crc.crc32(0, sealed[..end]) { return none }
  sealed[header_size..end]
}
