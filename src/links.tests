fn id(number: Int) -> RecordId { RecordId { type_index: 0, number } }

test "members are inserted and removed at either end and in the middle" {
  var links = Links.new()
  for (prior, member) in [(none, 2), (some(2), 4), (none, 1), (some(2), 3)] {
    links.insert(id(0), prior.map(number => id(number)), id(member))
  }

  var left = [1, 2, 3, 4].map(number => id(number))
  while not left.is_empty() {
    expect links.walk(id(0), :forward) == left and links.walk(id(0), :backward) == left.reversed()
    links.remove(left.remove(each(0..left.size)))
  }

  expect links.walk(id(0), :forward) == [] and not links.by_owner.has(id(0))
}
