// The form of a file that holds one value: its bytes, and then their checksum.
import bytes { Bytes }
import crc

pub fn encode<T: Bytes<bytes.Anywhere>>(value: T) -> List<u8> {
  var contents = bytes.encode(value)
  contents.put_le64(crc.crc64(0, contents))
  contents
}

// Returns none if the contents are damaged.
pub fn decode<T: Bytes<bytes.Anywhere> + Owned>(contents: [u8]) -> T? {
  expected = try checksum(contents)
  body = contents[..contents.size - 8]
  if crc.crc64(0, body) != expected { return none }
  bytes.try_decode<T>(body)
}

pub fn checksum(contents: [u8]) -> u64? { contents.le64(contents.size - 8) }
