// Divides a container into columns, and converts columns to pixels.

// Over 16 million pixels. Lengths are bounded so that sums of them fit in an Int, and so that there
// is memory for the columns of the widest container.
pub const max_length = 1 << 24

pub type Length = Int where 1 <= it <= max_length
pub type Gap = Int where 0 <= it <= max_length

// The columns are all equally wide, so that a card can be measured before its place is known.
pub type Grid {
  pub readonly width: Length,
  pub readonly gap: Gap,
  pub readonly column_count: Length,
  pub readonly column_width: Length,
}
  claim @column_count * (@column_width + @gap) - @gap <= @width

pub fn Grid.new(width: Length, min_column_width: Length, gap: Gap) -> Grid {
  claim result.width == width and result.gap == gap

  // The columns are wide enough if the container is, and one more wouldn't fit.
  claim result.column_width >= min(min_column_width, width)
  claim (result.column_count + 1) * (min_column_width + gap) - gap > width

  // Nor would they fit if they were a pixel wider.
  claim result.column_count * (result.column_width + 1 + gap) - gap > width

  column_count = max((width + gap) / (min_column_width + gap), 1)
  Grid { width, gap, column_count, column_width: (width + gap) / column_count - gap }
}

// Returns the x at which a column begins.
pub fn Grid.left_of(self, column: Int) -> Int {
  require 0 <= column < @column_count

  column * (@column_width + @gap)
}

// Returns the width of some neighboring columns, with the gaps between them.
pub fn Grid.width_of(self, span: Int) -> Int {
  require 1 <= span <= @column_count

  span * (@column_width + @gap) - @gap
}
