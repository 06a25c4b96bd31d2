// A row is an array of 64 bytes, which a `simd fn` keeps in one vector register. Each of these
// becomes one instruction or none.

pub type Row = [u8; 64]

pub inline fn load(from: [u8], at: Int) -> Row {
  require 0 <= at <= from.size - 64

  var row = [u8(0); 64]
  for k in 0..64 { row[k] = from[at + k] }
  row
}

pub inline fn store(edit to: [u8], at: Int, row: Row) {
  require 0 <= at <= to.size - 64

  for k in 0..64 { to[at + k] = row[k] }
}

// Only the low six bits of an index count.
pub inline fn look_up(entries: Row, indexes: Row) -> Row {
  var row = [u8(0); 64]
  for k in 0..64 { row[k] = entries[Int(indexes[k] & 63)] }
  row
}

pub inline fn of_words(words: [u32; 16]) -> Row {
  var row = [u8(0); 64]
  for k in 0..64 { row[k] = u8.wrap(words[k / 4] >> (8 * (k % 4))) }
  row
}
