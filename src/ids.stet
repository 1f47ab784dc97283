// The identifiers of journal entries.

pub const max_size = 40

// Long enough for a UUID. There's no room for a space or a line break, so an identifier that's
// peeled out of a table can't forge a line of a report.
pub type Id = Text where 1 <= it.size <= max_size and it.bytes.all(byte => '!' <= byte <= '~')

// An identifier padded with zeros to its full size, as big-endian words.
pub type Words = [u64; 5]

// The bytes of some words, most significant first.
spec fn byte_at(words: Words, index: Int) -> Int {
  Int((words.get(index / 8) else 0) >> (56 - 8 * index.floor_mod(8))) % 256
}

// Whether the words are this identifier's bytes, followed by zeros.
pub spec fn spells(words: Words, id: Id) -> Bool {
  every index in 0..max_size { byte_at(words, index) == (id.bytes.get(index) else 0) }
}

pub fn to_words(id: Id) -> Words {
  claim spells(result, id)

  var words: Words = [0; 5]
  for index, byte in id.bytes { words[index / 8] |= u64(byte) << (56 - 8 * (index % 8)) }
  words
}

// Returns none unless the words are some identifier's.
pub fn from_words(words: Words) -> Id? {
  claim if result is some(id) { spells(words, id) }
  claim every id: Id {
    if spells(words, id) { result == id }
  }

  var bytes = List<u8>()
  for word in words { bytes.put_be64(word) }
  prove bytes.size == max_size and every at in 0..max_size { bytes[at] == byte_at(words, at) }
  while bytes.last() == 0 { _ = bytes.pop() }

  prove every id: Id {
    if spells(words, id) { bytes == id.bytes and is_utf8(bytes) }
  } by {
    prove id.bytes[id.size - 1] != 0 and bytes.size >= id.size
  }

  Id.of(try bytes.into_text())
}

pub proof fn comes_back(id: Id) { claim from_words(to_words(id)) == id }

test "an identifier comes back out of its words" {
  id = Id("0123456789".repeat(4).first_bytes(each(1..=max_size)))
  expect from_words(to_words(id)) == id
}

expect from_words([each(0, 0x4100_4200_0000_0000, 0x410A_0000_0000_0000), 0, 0, 0, 0]) is none
expect to_words("ABCDEFGHI") == [0x4142_4344_4546_4748, 0x4900_0000_0000_0000, 0, 0, 0]
expect Id.of(each("", "a b", "a\n", "é", "x".repeat(41))) is none
