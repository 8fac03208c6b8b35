// Wraps bytes with their size and a checksum, so that damage is noticed before they're read.

import crc

const header_size = 8
const checksum_size = 4

pub fn wrap(contents: [u8]) -> List<u8> {
  var wrapped = List<u8>()
  wrapped.put_le64(u64(contents.size))
  wrapped.extend(contents)
  wrapped.put_le32(crc.crc32(0, wrapped))
  wrapped
}

pub fn unwrap(wrapped: [u8]) -> [u8]? {
  end = wrapped.size - checksum_size
  if end < header_size or wrapped.le64(0) != u64(end - header_size) { return none }
  if wrapped.le32(end) != crc.crc32(0, wrapped[..end]) { return none }
  wrapped[header_size..end]
}
