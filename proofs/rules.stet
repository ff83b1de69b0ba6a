// The rules for where a card goes. They go only by the cards that are shown, and know nothing of
// the columns and the reading order that the code keeps. Nothing here runs.

part of masonry

// What's on show when a card's turn comes.
spec data Scene { cards: [Position], grid: Grid, max_distance: Int }

spec fn Layout.scene(self) -> Scene {
  Scene { cards: @positions, grid: @grid, max_distance: @max_distance }
}

spec fn Scene.before(self, turn: Int) -> Scene {
  require 0 <= turn <= @cards.size

  Scene { ..self, cards: @cards[..turn] }
}

// Whether a new card at this place would be read ahead of at most `max_distance` of the cards.
spec fn Scene.is_near_turn(self, column: Int, y: Int) -> Bool {
  @cards.count(p => not p.precedes(y, column)) <= @max_distance
}

// Whether the rules let a new card go here. It has to be clear of the others, and near its turn
// unless it's below all of those in its columns.
spec fn Scene.allows(self, column: Int, span: Int, y: Int, height: Int) -> Bool {
  gap = @grid.gap
  is_clear = every p in @cards {
    not p.meets(column, span) or p.y + p.height + gap <= y or y + height + gap <= p.y
  }

  is_in_hole = any p in @cards { p.meets(column, span) and p.y > y }
  y >= 0
    and 0 <= column <= @grid.column_count - span
    and is_clear
    and (not is_in_hole or @is_near_turn(column, y))
}

spec fn Scene.is_highest_allowed(self, p: Position) -> Bool {
  opaque

  @allows(p.column, p.span, p.y, p.height) and every column: Int, y: Int {
    if y < p.y { not @allows(column, p.span, y, p.height) }
  }
}
