// The proof that a key's bytes sort as its values do. None of this runs.
part of sort_key

// Whether both records have these fields, with values of the same kinds.
pub spec fn are_comparable(fields: [KeyField], a: [Value], b: [Value]) -> Bool {
  every i in 0..fields.size {
    a.get(fields[i].at) is some(x)
      and b.get(fields[i].at) is some(y)
      and (x is :number(_)) == (y is :number(_))
  }
}

pub proof fn equal_values_have_one_key(fields: [KeyField], a: [Value], b: [Value]) {
  require are_equal_in(fields, a, b)
  claim key_bytes(fields, a) == key_bytes(fields, b)

  if fields.size > 0 { equal_values_have_one_key(fields[..fields.size - 1], a, b) }
}

pub proof fn keys_sort_as_values(fields: [KeyField], a: [Value], b: [Value]) {
  require are_comparable(fields, a, b)
  claim key_bytes(fields, a).less(key_bytes(fields, b)) == sorts_before(fields, a, b)
  claim (key_bytes(fields, a) == key_bytes(fields, b)) == are_equal_in(fields, a, b)

  values_are_ordered(fields, a, b)
  if sorts_before(fields, a, b) { first_difference_decides(fields, a, b, [], []) }
  if sorts_before(fields, b, a) { first_difference_decides(fields, b, a, [], []) }
}

// A key is below a search's bound if its first `count` fields sort before the wanted ones, or for a
// backward search, if they don't sort after them.
pub proof fn bounds_divide_keys(fields: [KeyField], count: Int, row: [Value], wanted: [Value]) {
  require 0 <= count <= fields.size and are_comparable(fields, row, wanted)

  spec leading = fields[..count]
  spec key = key_bytes(fields, row)
  claim key.less(bound_bytes(leading, wanted, :forward)) == sorts_before(leading, row, wanted)
  claim key.less(bound_bytes(leading, wanted, :backward)) == not sorts_before(leading, wanted, row)
  claim are_equal_in(leading, row, wanted)
    == not (sorts_before(leading, row, wanted) or sorts_before(leading, wanted, row))

  spec start = key_bytes(leading, row)
  later_fields_follow(fields, count, row)
  spec rest = key[start.size..]
  prove key == start + rest
  values_are_ordered(leading, row, wanted)
  if sorts_before(leading, row, wanted) {
    first_difference_decides(leading, row, wanted, rest, [])
  } else if sorts_before(leading, wanted, row) {
    first_difference_decides(leading, wanted, row, [], rest)
  } else {
    equal_values_have_one_key(leading, row, wanted)
  }
}

proof fn values_are_ordered(fields: [KeyField], a: [Value], b: [Value]) {
  require are_comparable(fields, a, b)
  claim are_equal_in(fields, a, b) == not (sorts_before(fields, a, b) or sorts_before(fields, b, a))
  claim not (sorts_before(fields, a, b) and sorts_before(fields, b, a))

  if fields.size > 0 {
    spec earlier = fields[..fields.size - 1]
    values_are_ordered(earlier, a, b)
  }
}

proof fn later_fields_follow(fields: [KeyField], count: Int, row: [Value]) {
  require 0 <= count <= fields.size and every i in 0..fields.size { fields[i].at < row.size }

  spec start = key_bytes(fields[..count], row)
  spec key = key_bytes(fields, row)
  claim start.is_prefix_of(key) and (key.size == start.size or key[start.size] == field_start)

  if count < fields.size { later_fields_follow(fields[..fields.size - 1], count, row) }
}

// Whatever bytes come after the keys.
proof fn first_difference_decides(fields: [KeyField], a: [Value], b: [Value], s: [u8], t: [u8]) {
  require are_comparable(fields, a, b) and sorts_before(fields, a, b)
  claim (key_bytes(fields, a) + s).less(key_bytes(fields, b) + t)
  decreases fields.size

  spec earlier = fields[..fields.size - 1]
  spec last = fields[fields.size - 1]
  spec a_rest = field_bytes(a[last.at], last.sorting) + s
  spec b_rest = field_bytes(b[last.at], last.sorting) + t
  if sorts_before(earlier, a, b) {
    first_difference_decides(earlier, a, b, a_rest, b_rest)
  } else {
    // The earlier fields are equal, so both keys begin with the same bytes.
    equal_values_have_one_key(earlier, a, b)
    field_decides(a[last.at], b[last.at], last.sorting, s, t)
    same_start_is_ignored(key_bytes(earlier, a), a_rest, b_rest)
  }
}

proof fn same_start_is_ignored(start: [u8], a: [u8], b: [u8]) {
  claim (start + a).less(start + b) == a.less(b)
}

proof fn field_decides(a: Value, b: Value, sorting: Sorting, s: [u8], t: [u8]) {
  require if sorting is :ascending { is_less(a, b) } else { is_less(b, a) }
  claim (field_bytes(a, sorting) + s).less(field_bytes(b, sorting) + t)

  spec (low, high) = if sorting is :ascending { (a, b) } else { (b, a) }
  lesser_value_has_a_lower_byte(low, high)
  spec at = 1 + shared_size(value_bytes(low), value_bytes(high))
  lower_byte_decides(field_bytes(a, sorting), field_bytes(b, sorting), at, s, t)
}

// How many bytes the two begin with that are the same.
spec fn shared_size(a: [u8], b: [u8]) -> Int {
  claim 0 <= result <= min(a.size, b.size) and every i in 0..result { a[i] == b[i] }
  claim result == min(a.size, b.size) or a[result] != b[result]

  if a.size == 0 or b.size == 0 or a[0] != b[0] { 0 } else { 1 + shared_size(a[1..], b[1..]) }
}

spec fn is_lower_at(a: [u8], b: [u8], at: Int) -> Bool {
  0 <= at < min(a.size, b.size) and a[at] < b[at] and every i in 0..at { a[i] == b[i] }
}

proof fn lower_byte_decides(a: [u8], b: [u8], at: Int, s: [u8], t: [u8]) {
  require is_lower_at(a, b, at)
  claim (a + s).less(b + t)
}

// Neither value's bytes are the start of the other's, so inverting them reverses their order.
proof fn lesser_value_has_a_lower_byte(a: Value, b: Value) {
  require is_less(a, b)

  spec at = shared_size(value_bytes(a), value_bytes(b))
  claim is_lower_at(value_bytes(a), value_bytes(b), at)

  if a is :number(_) { big_endian_order(value_bytes(a), value_bytes(b)) }
}
