fn fat_bands() -> Bands {
  var bands = Bands.new()
  expect bands.add(4.0) and bands.add(4.1) and bands.add(5.0)
  bands
}

test "a band begins exactly at its edge" {
  expect fat_bands().find(4.0999) == 0
  expect fat_bands().find(4.1) == 1
  expect fat_bands().find(4.9999) == 1
}

test "there's no band below the first, and the last has no top" {
  expect fat_bands().find(3.9999) is none
  expect fat_bands().find(100) == 2
}

test "an edge that doesn't rise is refused" {
  var bands = fat_bands()
  expect not bands.add(5.0) and not bands.add(4.5)
  expect bands == fat_bands()
}
