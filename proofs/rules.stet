// The rules for where a card goes. They go only by the cards that are shown, in any order, and know
// nothing of the columns that the code keeps. Nothing here runs.

part of masonry

// What's on show when a card's turn comes.
spec data Scene { cards: [Position], grid: Grid, max_distance: Int }

spec fn Layout.scene(self) -> Scene {
  Scene { cards: @shown(), grid: @grid, max_distance: @max_distance }
}

// Whether a new card at this place would be read ahead of at most `distance` of the cards.
spec fn Scene.is_near_turn(self, column: Int, y: Int, distance: Int) -> Bool {
  @cards.count(p => not p.precedes(y, column)) <= distance
}

// Whether the rules let a new card go here. It has to be clear of the others, and near its turn
// unless it's below all of those in its columns.
spec fn Scene.allows(self, column: Int, span: Int, y: Int, height: Int) -> Bool {
  gap = @grid.gap
  is_clear = every p in @cards {
    not p.meets(column, span) or p.y + p.height + gap <= y or y + height + gap <= p.y
  }

  is_in_hole = any p in @cards { p.meets(column, span) and p.y > y }
  y >= 0
    and 0 <= column <= @grid.column_count - span
    and is_clear
    and (not is_in_hole or @is_near_turn(column, y, @max_distance))
}

spec fn Scene.is_highest_allowed(self, p: Position) -> Bool {
  opaque

  @allows(p.column, p.span, p.y, p.height) and every column: Int, y: Int {
    if y < p.y { not @allows(column, p.span, y, p.height) }
  }
}

// The y at which a card would go at the end of a column, which is a gap below its lowest card.
spec fn Scene.end_of(self, column: Int) -> Int {
  decreases @cards.size
  claim result >= 0
  claim every p in @cards {
    if p.covers(column) { p.y + p.height + @grid.gap <= result }
  }

  claim result == 0 or any p in @cards { p.covers(column) and p.y + p.height + @grid.gap == result }

  last = @cards.last() else return 0
  end = Scene { ..self, cards: @cards[..@cards.size - 1] }.end_of(column)
  if last.covers(column) { max(end, last.y + last.height + @grid.gap) } else { end }
}

// Whether this is the leftmost of the shortest columns, and a card at its end would be read ahead
// of more than `max_distance` cards, or more than 12.
spec fn Scene.is_stranded(self, column: Int) -> Bool {
  0 <= column < @grid.column_count
    and every c in 0..@grid.column_count { @end_of(column) <= @end_of(c) }
    and every c in 0..column { @end_of(column) < @end_of(c) }
    and not @is_near_turn(column, @end_of(column), min(@max_distance, 12))
}

spec fn Scene.covers_stranded(self, column: Int, span: Int) -> Bool {
  any c in column..column + span { @is_stranded(c) }
}

// Whether a card took the leftmost of the equally high places that cover a stranded column, or the
// leftmost of them all if none does.
spec fn Scene.wins_ties(self, p: Position) -> Bool {
  opaque

  covers = @covers_stranded(p.column, p.span)
  every other in 0..@grid.column_count {
    if @allows(other, p.span, p.y, p.height) {
      if covers == @covers_stranded(other, p.span) { p.column <= other } else { covers }
    }
  }
}
