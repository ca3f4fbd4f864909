// About how many bytes each piece of the database takes, as measured in the built server. The sums
// only have to show when much more memory is in use than the data needs.
import ./schema { Value }

pub const link = 130
pub const chain_ends = 110

pub fn record(values: [Value]) -> Int { 100 + values.sum(value => 26 + text_in(value)) }

// In the index of a record type's keys.
pub fn key(value: Value) -> Int { 115 + text_in(value) }

// In the index of a sorted chain type.
pub fn rank(key_size: Size) -> Int { 265 + rounded(key_size) }

fn text_in(value: Value) -> Int {
  if value is :text(text) { rounded(text.size) } else { 0 }
}

// Blocks of memory only come in some sizes.
fn rounded(size: Size) -> Int { size + size / 16 }
