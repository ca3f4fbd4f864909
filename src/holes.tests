const megabyte = 1 << 20

test "erased records leave no holes if their pages are freed" {
  var holes = Holes.new()
  holes.add(freed: 10 * megabyte, left: 10 * megabyte)
  holes.measure(0)
  expect holes.size <= noise
}

test "the slack of erased records doesn't hide their holes" {
  // The data takes twice its footprint. Half of it is erased, and half of that stays as holes.
  var holes = Holes.new()
  holes.measure(20 * megabyte)
  holes.add(freed: 10 * megabyte, left: 10 * megabyte)
  holes.measure(20 * megabyte)
  expect holes.size == 10 * megabyte
}

test "holes that are filled a little at a time all go" {
  var holes = Holes.new()
  holes.add(freed: megabyte, left: megabyte)
  for filled in 0..=megabyte + noise by 4_096 { holes.measure(megabyte - filled) }
  expect holes.size == 0
}
