// A member's sort key, written as bytes that sort just as the members have to. So an index can
// compare two keys without knowing their fields or directions.
part sort_key_order

import ./ids { Direction }
import ./schema { Sorting, Value }

// `at` is the field's position among the member's fields.
pub data KeyField { at: Size, sorting: Sorting }

// It can take a megabyte, so it's shared, and not copied.
pub type SortKey = Frozen<List<u8>>

// Whether a member with the values `a` has to come before one with `b`. **The first field that
// differs decides.**
pub spec fn sorts_before(fields: [KeyField], a: [Value], b: [Value]) -> Bool {
  any i in 0..fields.size {
    are_equal_in(fields[..i], a, b) and fields[i].puts_before(a, b)
  }
}

pub spec fn are_equal_in(fields: [KeyField], a: [Value], b: [Value]) -> Bool {
  every i in 0..fields.size { a.get(fields[i].at) == b.get(fields[i].at) }
}

spec fn KeyField.puts_before(self, a: [Value], b: [Value]) -> Bool {
  a.get(@at) is some(x)
    and b.get(@at) is some(y)
    and if @sorting is :ascending { is_less(x, y) } else { is_less(y, x) }
}

spec fn is_less(a: Value, b: Value) -> Bool {
  match (a, b) {
    (:number(x), :number(y)) => x < y
    (:text(x), :text(y)) => x < y
    else => false
  }
}

pub fn differs(fields: [KeyField], a: [Value], b: [Value]) -> Bool {
  claim result == not are_equal_in(fields, a, b)

  fields.any(field => a[field.at] != b[field.at])
}

// ## The bytes

const field_start: u8 = 0
const above_any_field: u8 = 1

pub fn size(fields: [KeyField], values: [Value]) -> Int {
  fields.sum(field => if values[field.at] is :text(text) { text.size + 2 } else { 9 })
}

pub fn of(fields: [KeyField], values: [Value]) -> SortKey {
  claim result.value == key_bytes(fields, values)

  var key = List<u8>()
  key.reserve(size(fields, values))
  for field in fields { add_field(edit key, values[field.at], field.sorting) }

  Frozen.of(key)
}

// Where a search for some values of a key's first fields divides the keys. Those that begin with
// these values are on the side that it's going to.
pub fn bound(fields: [KeyField], values: [Value], direction: Direction) -> SortKey {
  claim result.value == bound_bytes(fields, values, direction)

  key = of(fields, values)
  if direction is :forward { key } else { Frozen.of(key.value + [above_any_field]) }
}

// A text ends with a zero, which it can't contain, so it's never compared with the next field.
fn add_field(edit key: List<u8>, value: Value, sorting: Sorting) {
  claim key == old key + field_bytes(value, sorting)

  key.push(field_start)
  start = key.size
  match value {
    :number(number) => key.put_be64(u64(i128(number) + (1 << 63)))
    :text(text) => {
      key.extend(text)
      key.push(0)
    }
  }

  if sorting is :descending {
    for edit byte in key[start..] { byte = 255 - byte }
  }
}

pub spec fn key_bytes(fields: [KeyField], values: [Value]) -> [u8] {
  last = fields.last() else return []
  value = values.get(last.at) else return []
  key_bytes(fields[..fields.size - 1], values) + field_bytes(value, last.sorting)
}

pub spec fn bound_bytes(fields: [KeyField], values: [Value], direction: Direction) -> [u8] {
  key = key_bytes(fields, values)
  if direction is :forward { key } else { key + [above_any_field] }
}

spec fn field_bytes(value: Value, sorting: Sorting) -> [u8] {
  [field_start]
    + if sorting is :ascending {
      value_bytes(value)
    } else {
      value_bytes(value).map(byte => 255 - byte)
    }
}

spec fn value_bytes(value: Value) -> [u8] {
  match value {
    :number(number) => big_endian_bytes(number + (1 << 63), 8)
    :text(text) => text.bytes + [0]
  }
}
