// Terms and lemmas for the search in placing.stet. It works from what the columns have recorded,
// while the rules are about the cards, so the lemmas connect the two. Nothing here runs.

part of masonry

// Whether a card may go here, going by what the columns have recorded.
spec fn Layout.accepts(self, column: Int, span: Int, y: Int, rows: Int) -> Bool {
  y >= 0
    and @has_room(column, span, y, rows)
    and (@is_past_ends(column, span, y) or @is_near_turn(column, y, @max_distance))
}

spec fn Layout.has_room(self, column: Int, span: Int, y: Int, rows: Int) -> Bool {
  every c in column..column + span { 0 <= c < @columns.size and @columns[c].has_room(y, y + rows) }
}

spec fn Layout.is_past_ends(self, column: Int, span: Int, y: Int) -> Bool {
  every c in column..column + span { 0 <= c < @columns.size and @columns[c].end <= y }
}

// Whether a card that went here next would be within this distance of its turn, going by the
// recorded reading order.
spec fn Layout.is_near_turn(self, column: Int, y: Int, distance: Size) -> Bool {
  every rank in 0..@reading_order.size - distance {
    @positions[@reading_order[rank]].precedes(y, column)
  }
}

// Whether a card that starts in column `first` is preferred to an equally high one at `other`.
spec fn is_preferred(first: Int, other: Int, span: Int, stranded: Int?) -> Bool {
  at = stranded else return first <= other
  covers = first <= at < first + span
  if covers == (other <= at < other + span) { first <= other } else { covers }
}

// A place that the columns accept is clear of every card, and in a hole only if it's near its turn.
proof fn follows_the_rules(layout: Layout, new: Position, side: Side?) {
  spec rows = new.height + layout.grid.gap

  require new.is_on(layout.grid), new.y + rows <= Int.max_value()
  require layout.accepts(new.column, new.span, new.y, rows)
  require is_on_side(new.column, new.span, side, layout.grid)
  require every column: Int, y: Int {
    if y < new.y and is_on_side(column, new.span, side, layout.grid) {
      not layout.accepts(column, new.span, y, rows)
    }
  }

  claim every p in layout.shown() { p.is_apart_from(new, layout.grid.gap) }
  claim every p in layout.shown() {
    if p.is_below(new) { layout.is_near_turn(new.column, new.y, layout.max_distance) }
  }

  claim layout.scene().is_highest_allowed(new, side)

  prove every column: Int, y: Int {
    if y <= new.y {
      layout.scene().allows(column, new.span, y, new.height)
        == layout.accepts(column, new.span, y, rows)
    }
  } by {
    accepts_what_is_allowed(layout, column, new.span, y, new.height)
  }

  prove every p in layout.shown() { p.is_apart_from(new, layout.grid.gap) } by {
    apart_is_clear(p, new, layout.grid)
  }
}

// What the columns have recorded gives the same verdict as the cards themselves.
proof fn accepts_what_is_allowed(layout: Layout, column: Int, span: Int, y: Int, height: Int) {
  require span >= 1, height >= 1, y + height + layout.grid.gap <= Int.max_value()
  claim layout.scene().allows(column, span, y, height)
    == layout.accepts(column, span, y, height + layout.grid.gap)

  near_turn_counts_cards(layout, column, y, layout.max_distance)

  gap = layout.grid.gap
  bottom = y + height + gap
  if layout.accepts(column, span, y, height + gap) {
    prove every p in layout.shown() {
      if p.meets(column, span) {
        (p.y + p.height + gap <= y or bottom <= p.y)
          and (p.y <= y or not layout.is_past_ends(column, span, y))
      }
    } by {
      prove p.covers(max(p.column, column)) and p.leaves_free(max(p.column, column), y, bottom, gap)
    }
  }
}

// The reading order gives the same verdict as counting the cards that it would be read ahead of.
proof fn near_turn_counts_cards(layout: Layout, column: Int, y: Int, distance: Size) {
  claim layout.is_near_turn(column, y, distance) == layout.scene().is_near_turn(column, y, distance)

  as_read = layout.shown()

  // The cards that it would be read ahead of are all at the end of the reading order.
  kept = as_read.size - distance
  if kept > 0 and not layout.is_near_turn(column, y, distance) {
    prove as_read[kept - 1..].count(p => not p.precedes(y, column)) == distance + 1
    count_join(as_read[..kept - 1], as_read[kept - 1..], p => not p.precedes(y, column))
  }
}

// The place that the search prefers is the one that the rules prefer.
proof fn breaks_ties(layout: Layout, new: Position, side: Side?, stranded: Int?) {
  spec rows = new.height + layout.grid.gap

  require new.is_on(layout.grid), new.y + rows <= Int.max_value()
  require every c: Int { layout.is_stranded(c) == (stranded == c) }
  require if stranded is some(at) { 0 <= at < layout.columns.size }
  require every other in 0..layout.grid.column_count - new.span + 1 {
    if is_on_side(other, new.span, side, layout.grid)
        and layout.accepts(other, new.span, new.y, rows) {
      is_preferred(new.column, other, new.span, stranded)
    }
  }

  claim layout.scene().wins_ties(new, side)

  scene = layout.scene()
  strands_the_same_column(layout)
  prove if stranded is some(at) { scene.is_stranded(at) }

  prove every other in 0..layout.columns.size {
    if is_on_side(other, new.span, side, layout.grid)
        and scene.allows(other, new.span, new.y, new.height) {
      is_preferred(new.column, other, new.span, stranded)
    }
  } by {
    accepts_what_is_allowed(layout, other, new.span, new.y, new.height)
  }
}
