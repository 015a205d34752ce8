// The form of every file that a run reads back: a header, a value and a checksum. The checksum is
// what tells a whole file from one that a kill, a power cut or a bad disk has spoiled.
import bytes { Anywhere, Bytes }
import xxh

// Raise the number with any change to the model's or the trace's arithmetic, so that a run is never
// half one and half the other.
const header = "backdrift 1\n"
const checksum_size = 8

// The file begins with this version's header, and ends with the checksum of all that's before it.
pub spec fn is_sealed(file: [u8]) -> Bool {
  end = file.size - checksum_size
  end >= 0 and file[..end].starts_with(header) and file.le64(end) == xxh.xxh64(file[..end])
}

pub fn encode<T: Bytes<Anywhere>>(value: T) -> List<u8> {
  claim is_sealed(result)

  var out = copy header.bytes
  bytes.encode_to(value, edit out)
  out.put_le64(xxh.xxh64(out))
  out
}

// Returns none unless the file is whole, and from this version.
pub fn decode<T: Bytes<Anywhere>>(file: [u8]) -> T? {
  claim if result is not none { is_sealed(file) }

  if file.size < checksum_size { return none }
  end = file.size - checksum_size
  if file.le64(end) != xxh.xxh64(file[..end]) { return none }
  bytes.try_decode<T>(try file[..end].strip_prefix(header))
}

test "a value reads back" (value: List<Int>) { expect decode<List<Int>>(encode(value)) == value }

test "a file that's cut short, extended or has any bit changed is refused" {
  file = encode("some currents")
  expect decode<Text>(file + [0]) is none
  for at in 0..file.size {
    expect decode<Text>(file[..at]) is none
    for bit in 0..8 {
      var damaged = copy file
      damaged[at] ^= u8(1 << bit)
      expect decode<Text>(damaged) is none
    }
  }
}

test "a whole file from another version is refused" {
  other = each("backdrift 0\n", "backdrift 10\n", "backdrift 1 ", "")
  var file = concat([other, bytes.encode("some currents")])
  file.put_le64(xxh.xxh64(file))
  expect decode<Text>(file) is none
}
