// The form of every file that a run reads back: a header, a value and a checksum. The checksum is
// what tells a whole file from one that a kill, a power cut or a bad disk has spoiled.
import bytes { Anywhere, Bytes }
import xxh

// Raise the number with any change to the model's or the trace's arithmetic, so that a run is never
// half one and half the other.
const header = "backdrift 1\n"
const checksum_size = 8

pub fn encode<T: Bytes<Anywhere>>(value: T) -> List<u8> {
  var out = copy header.bytes
  bytes.encode_to(value, edit out)
  out.put_le64(xxh.xxh64(out))
  out
}

// Returns none unless the file is whole.
pub fn decode<T: Bytes<Anywhere>>(file: [u8]) -> T? {
  if file.size < checksum_size { return none }
  end = file.size - checksum_size
  if file.le64(end) != xxh.xxh64(file[..end]) { return none }
  bytes.try_decode<T>(try file[..end].strip_prefix(header))
}

test "a value reads back" (value: List<Int>) { expect decode<List<Int>>(encode(value)) == value }

test "a file that's cut short, extended or has any bit changed is refused" {
  file = encode("some currents")
  expect decode<Text>(file + [0]) is none
  for at in 0..file.size {
    expect decode<Text>(file[..at]) is none
    for bit in 0..8 {
      var damaged = copy file
      damaged[at] ^= u8(1 << bit)
      expect decode<Text>(damaged) is none
    }
  }
}
