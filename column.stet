// The free space in one column: everything below its end, and the holes above that.

// The rows from `top` up to but not including `bottom`.
data Hole { top: Int, bottom: Int }

pub type Column { holes: List<Hole>, pub readonly end: Int }
  claim @end >= 0
  claim every hole in @holes { 0 <= hole.top < hole.bottom < @end }

  // The holes are in order from the top, with a card between each two.
  claim every j in 0..@holes.size {
    every i in 0..j { @holes[i].bottom < @holes[j].top }
  }

// Whether all the rows from `top` up to `bottom` are free.
pub spec fn Column.has_room(self, top: Int, bottom: Int) -> Bool {
  top >= @end or any hole in @holes { hole.top <= top and bottom <= hole.bottom }
}

// Whether this is `before` with just these rows taken.
pub spec fn Column.is_after_taking(self, before: Column, top: Int, bottom: Int) -> Bool {
  @end == max(before.end, bottom) and every a: Int, b: Int {
    if a < b {
      @has_room(a, b) == (before.has_room(a, b) and (b <= top or bottom <= a))
    }
  }
}

// Whether this is `before` with all the rows from `top` down freed.
pub spec fn Column.is_after_freeing(self, before: Column, top: Int) -> Bool {
  every a: Int, b: Int {
    if a < b {
      @has_room(a, b) == (top <= a or before.has_room(a, min(b, top)))
    }
  }
}

// Whether the column ends with a run of taken rows that includes `top`.
pub spec fn Column.is_full_from(self, top: Int) -> Bool {
  0 <= top < @end and every row in top..@end { not @has_room(row, row + 1) }
}

pub fn Column.new() -> Column {
  claim result.end == 0
  claim every top: Int, bottom: Int { result.has_room(top, bottom) == (top >= 0) }

  Column { holes: [], end: 0 }
}

// A column ends just below its last row that's taken.
pub proof fn ends_at_last_taken_row(column: Column) {
  claim column.end == 0 or not column.has_room(column.end - 1, column.end)
}

// There's only one way to record the same free rows.
pub proof fn same_room_is_same_column(a: Column, b: Column) {
  require a.end == b.end
  require every top: Int, bottom: Int {
    if 0 <= top < bottom { a.has_room(top, bottom) == b.has_room(top, bottom) }
  }

  claim identical(a, b)

  // They have the same holes.
  has_the_holes_of(a, b)
  has_the_holes_of(b, a)

  // Both keep theirs in order, so the lists are equal.
  same_members_sorted(a.holes, b.holes, (upper, lower) => upper.bottom < lower.top)
}

proof fn has_the_holes_of(a: Column, b: Column) {
  require a.end == b.end
  require every top: Int, bottom: Int {
    if 0 <= top < bottom { a.has_room(top, bottom) == b.has_room(top, bottom) }
  }

  claim every hole in b.holes { a.holes.has(hole) }

  prove every hole in b.holes { a.holes.has(hole) } by {
    prove a.has_room(hole.top, hole.bottom)
    if a.holes.first_where(h => h.top <= hole.top and hole.bottom <= h.bottom) is some(around) {
      prove b.has_room(around.top, around.bottom)
    }
  }
}

// Returns the first y, at or below `from`, where there's room for this many rows.
pub fn Column.first_fit(self, from: Int, rows: Int) -> Int {
  require rows > 0
  claim from <= result <= max(@end, from) and @has_room(result, result + rows)
  claim every y in from..result { not @has_room(y, y + rows) }

  start = @holes.partition_point(hole => hole.bottom - rows < from)
  for hole in @holes[start..] {
    if hole.bottom - hole.top >= rows { return max(hole.top, from) }
  }

  max(@end, from)
}

// Takes some rows that are free. If they're below the end, the space that they skip becomes a hole.
pub fn Column.occupy(edit self, top: Int, bottom: Int) {
  proved require top < bottom and @has_room(top, bottom)
  claim @is_after_taking(old self, top, bottom)

  if top >= @end {
    if top > @end { @holes.push(Hole { top: @end, bottom: top }) }
    @end = bottom
    return
  }

  at = @holes.partition_point(hole => hole.bottom < bottom)
  hole = @holes.remove(at)

  // The rows are all in this hole, and the other holes stay as they are.
  prove hole.top <= top and bottom <= hole.bottom
  prove every other in @holes { other.bottom < hole.top or hole.bottom < other.top }

  if bottom < hole.bottom { @holes.insert(at, Hole { top: bottom, bottom: hole.bottom }) }
  if hole.top < top { @holes.insert(at, Hole { top: hole.top, bottom: top }) }
}

// Takes the same free rows in `span` columns, starting at `first`.
pub fn occupy_all(edit columns: List<Column>, first: Size, span: Int, top: Int, bottom: Int) {
  proved require 0 <= span <= columns.size - first and top < bottom
  proved require every c in first..first + span { columns[c].has_room(top, bottom) }
  claim columns.size == old columns.size
  claim every c in 0..columns.size {
    if first <= c < first + span {
      columns[c].is_after_taking((old columns)[c], top, bottom)
    } else {
      columns[c] == (old columns)[c]
    }
  }

  for column in first..first + span { columns[column].occupy(top, bottom) }
}

// Frees the rows of the lowest card, which starts at `top`. A hole just above it is a hole no more.
pub fn Column.vacate(edit self, top: Int) {
  proved require @is_full_from(top)
  claim @is_after_freeing(old self, top)

  prove every hole in @holes { hole.bottom <= top } by {
    prove @has_room(hole.bottom - 1, hole.bottom)
  }

  @end = top
  if @holes.last() is some(hole) and hole.bottom == top {
    @end = hole.top
    _ = @holes.pop()
  }
}

// Frees the rows of a card that's the lowest in `span` columns, starting at `first`.
pub fn vacate_all(edit columns: List<Column>, first: Size, span: Int, top: Int) {
  proved require 0 <= span <= columns.size - first
  proved require every c in first..first + span { columns[c].is_full_from(top) }
  claim columns.size == old columns.size
  claim every c in 0..columns.size {
    if first <= c < first + span {
      columns[c].is_after_freeing((old columns)[c], top)
    } else {
      columns[c] == (old columns)[c]
    }
  }

  for column in first..first + span { columns[column].vacate(top) }
}

// Returns the index of the column that ends highest, and the first if there's a tie.
pub fn shortest(columns: [Column]) -> Int {
  require not columns.is_empty()
  claim 0 <= result < columns.size
  claim every column in columns { columns[result].end <= column.end }
  claim every index in 0..result { columns[result].end < columns[index].end }

  var best = 0
  for index, column in columns {
    if column.end < columns[best].end { best = index }
  }

  best
}

// Returns the y at which a card would be below every card in these columns.
pub fn tallest_end(columns: [Column]) -> Int {
  claim every column in columns { column.end <= result }
  claim result == 0 or any column in columns { column.end == result }

  var end = 0
  for column in columns { end = max(end, column.end) }
  end
}

// Returns the first y, at or below `from`, where all of the columns have room for this many rows.
pub fn first_shared_fit(columns: [Column], from: Int, rows: Int) -> Int {
  require rows > 0
  claim result >= from and all_have_room(columns, result, result + rows)
  claim every y in from..result { not all_have_room(columns, y, y + rows) }
  claim result <= max(tallest_end(columns), from)
  claim terminates

  var y = from
  loop {
    decreases max(tallest_end(columns), from) - y

    start = y
    for column in columns { y = column.first_fit(y, rows) }
    if y == start { return y }
  }
}

pub spec fn all_have_room(columns: [Column], top: Int, bottom: Int) -> Bool {
  every column in columns { column.has_room(top, bottom) }
}
