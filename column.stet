// The free space in one column: everything below its end, and the holes above that.

// The rows from `top` up to but not including `bottom`.
data Hole { top: Int, bottom: Int }

// The holes are in order from the top, with a card between each two.
pub type Column { holes: List<Hole>, pub readonly end: Int }

pub fn Column.new() -> Column { Column { holes: [], end: 0 } }

// Returns the first y, at or below `from`, where there's room for this many rows.
pub fn Column.first_fit(self, from: Int, rows: Int) -> Int {
  start = @holes.partition_point(hole => hole.bottom - rows < from)
  for hole in @holes[start..] {
    if hole.bottom - hole.top >= rows { return max(hole.top, from) }
  }

  max(@end, from)
}

// Takes some rows that are free. If they're below the end, the space that they skip becomes a hole.
pub fn Column.occupy(edit self, top: Int, bottom: Int) {
  if top >= @end {
    if top > @end { @holes.push(Hole { top: @end, bottom: top }) }
    @end = bottom
    return
  }

  at = @holes.partition_point(hole => hole.bottom < bottom)
  hole = @holes.remove(at)
  if bottom < hole.bottom { @holes.insert(at, Hole { top: bottom, bottom: hole.bottom }) }
  if hole.top < top { @holes.insert(at, Hole { top: hole.top, bottom: top }) }
}

// Returns the index of the column that ends highest, and the first if there's a tie.
pub fn shortest(columns: [Column]) -> Int {
  require not columns.is_empty()

  var best = 0
  for index, column in columns {
    if column.end < columns[best].end { best = index }
  }

  best
}

// Returns the y at which a card would be below every card in these columns.
pub fn tallest_end(columns: [Column]) -> Int {
  var end = 0
  for column in columns { end = max(end, column.end) }
  end
}

// Returns the first y, at or below `from`, where all of the columns have room for this many rows.
pub fn first_shared_fit(columns: [Column], from: Int, rows: Int) -> Int {
  var y = from
  loop {
    start = y
    for column in columns { y = column.first_fit(y, rows) }
    if y == start { return y }
  }
}
