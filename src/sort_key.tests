// What the bytes have to do, written with the values themselves.
fn comes_first(fields: [KeyField], a: [Value], b: [Value]) -> Bool {
  field = fields.first_where(each => a[each.at] != b[each.at]) else return false
  (a[field.at].comparable() < b[field.at].comparable()) == (field.sorting is :ascending)
}

test "keys sort as their values do, with the extreme numbers and with texts that begin alike" {
  numbers = [Int.min_value(), -256, -1, 0, 1, 255, 256, Int.max_value()]
  texts: List<schema.FieldText> = ["", " ", "a", "a ", "aa", "b", "é", "\u{10ffff}"]
  rows: List<List<Value>> = numbers.flat_map(n => texts.map(t => [:number(n), :text(t)]))
  first: Size = each(0, 1)
  fields = [
    KeyField { at: first, sorting: each(Sorting.all) },
    KeyField { at: 1 - first, sorting: each(Sorting.all) },
  ]

  for a in rows {
    for b in rows {
      expect (of(fields, a) < of(fields, b)) == comes_first(fields, a, b)
      for leading in [fields[..1], fields[..]] {
        expect (of(fields, a) < bound(leading, b, :forward)) == comes_first(leading, a, b)
        expect (of(fields, a) < bound(leading, b, :backward)) == not comes_first(leading, b, a)
      }
    }
  }
}
