// The form of a file that holds one value: its bytes, and then their checksum.
import bytes { Bytes }
import crc

// Whether these contents are this value, with its checksum.
pub spec fn spells<T: Bytes<bytes.Anywhere>>(contents: [u8], value: T) -> Bool {
  contents.size >= 8
    and bytes.spells(contents[..contents.size - 8], value)
    and contents.le64(contents.size - 8) == crc.crc64_of(0, contents[..contents.size - 8])
}

pub fn encode<T: Bytes<bytes.Anywhere>>(value: T) -> List<u8> {
  claim if bytes.is_lossless<T>() { spells(result, value) }

  var contents = bytes.encode(value)
  contents.put_le64(crc.crc64(0, contents))
  contents
}

// Returns none if the contents are damaged.
pub fn decode<T: Bytes<bytes.Anywhere> + Owned>(contents: [u8]) -> T? {
  // What was saved reads back.
  claim every value: T {
    if bytes.is_lossless<T>() and spells(contents, value) { bytes.is_copy(result, value) }
  }

  expected = try checksum(contents)
  body = contents[..contents.size - 8]
  if crc.crc64(0, body) != expected { return none }
  bytes.try_decode<T>(body)
}

pub fn checksum(contents: [u8]) -> u64? { contents.le64(contents.size - 8) }
