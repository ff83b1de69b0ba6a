test "as many columns as fit share the container's width" {
  grid = Grid.new(1000, 220, 10)
  expect grid.column_count == 4 and grid.column_width == 242
  expect grid.left_of(0) == 0 and grid.left_of(3) == 756
  expect grid.width_of(1) == 242 and grid.width_of(4) == 998
}

test "the last column needs no gap after it" {
  expect Grid.new(320, 100, 10).column_count == 3
  expect Grid.new(319, 100, 10).column_count == 2
}

test "a container that's narrower than the minimum has one column of its own width" {
  grid = Grid.new(80, 100, 10)
  expect grid.column_count == 1 and grid.column_width == 80
}

test "the columns end just inside the container" (width: Length, minimum: Length, gap: Gap) {
  grid = Grid.new(width, minimum, gap)
  right = grid.left_of(grid.column_count - 1) + grid.width_of(1)
  expect 0 <= width - right < grid.column_count
}
