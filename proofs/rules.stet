// What callers are promised about where a card goes and how it slides. These rules go only by the
// cards that are shown, and what's remembered of their sides and of the latest removal. They know
// nothing of the columns that the code keeps. Nothing here runs.

part of masonry

// What's on show when a card's turn comes, and what's remembered of how it came to be there.
spec data Scene { cards: [Position], grid: Grid, max_distance: Int, stranding: Stranding }

spec fn Layout.scene(self) -> Scene {
  Scene { cards: @shown(), grid: @grid, max_distance: @max_distance, stranding: @stranding }
}

// Whether a new card at this place would be read ahead of at most `distance` of the cards.
spec fn Scene.is_near_turn(self, column: Int, y: Int, distance: Int) -> Bool {
  @cards.count(p => not p.precedes(y, column)) <= distance
}

// Whether the rules let a new card go here. It has to be clear of the others, and near its turn
// unless it's below all of those in its columns.
spec fn Scene.allows(self, column: Int, span: Int, y: Int, height: Int) -> Bool {
  gap = @grid.gap
  is_clear = every p in @cards {
    not p.meets(column, span) or p.y + p.height + gap <= y or y + height + gap <= p.y
  }

  is_in_hole = any p in @cards { p.meets(column, span) and p.y > y }
  y >= 0
    and 0 <= column <= @grid.column_count - span
    and is_clear
    and (not is_in_hole or @is_near_turn(column, y, @max_distance))
}

// Whether `span` columns, starting at this one, are on a side. With no side, any columns will do.
spec fn is_on_side(column: Int, span: Int, side: Side?, grid: Grid) -> Bool {
  match side {
    none => true
    some(:left) => column == 0
    some(:right) => column + span == grid.column_count
  }
}

// Whether the rules allow a card this place on its side, and no higher one there.
spec fn Scene.is_highest_allowed(self, p: Position, side: Side?) -> Bool {
  opaque

  @allows(p.column, p.span, p.y, p.height)
    and is_on_side(p.column, p.span, side, @grid)
    and every column: Int, y: Int {
      if y < p.y and is_on_side(column, p.span, side, @grid) {
        not @allows(column, p.span, y, p.height)
      }
    }
}

// The y at which a card would go at the end of a column, which is a gap below its lowest card.
spec fn Scene.end_of(self, column: Int) -> Int { end_under(@cards, column, 1, @grid.gap) }

// Whether this is the leftmost of the shortest columns, and a card at its end would be read ahead
// of more than `max_distance` cards, or more than 12.
spec fn Scene.is_lagging(self, column: Int) -> Bool {
  0 <= column < @grid.column_count
    and every c in 0..@grid.column_count { @end_of(column) <= @end_of(c) }
    and every c in 0..column { @end_of(column) < @end_of(c) }
    and not @is_near_turn(column, @end_of(column), min(@max_distance, 12))
}

// Whether new cards are steered toward this column. Lagging goes only by the cards as they stand.
// Stranded is the same, unless a column lagged just after the latest removal and no card but the
// placeholder has covered it since. Then just that column is stranded, even if it no longer lags.
spec fn Scene.is_stranded(self, column: Int) -> Bool {
  if @stranding.stranded_by_removal is some(held) { column == held } else { @is_lagging(column) }
}

spec fn Scene.covers_stranded(self, column: Int, span: Int) -> Bool {
  any c in column..column + span { @is_stranded(c) }
}

// Whether a card asks for a side, and a column that it wouldn't reach from there is stranded.
spec fn Scene.is_bypass(self, card: Card) -> Bool {
  opaque

  any c in 0..@grid.column_count {
    @is_stranded(c) and match card.side {
      none => false
      some(:left) => c >= card.span
      some(:right) => c < @grid.column_count - card.span
    }
  }
}

// Whether the latest 12 cards on show, leaving out the placeholder, are all bypasses. The
// placeholder is never a bypass, so if it's among them, that's 12 of the latest 13.
spec fn Scene.has_12_bypasses(self) -> Bool {
  has_placeholder = any record in latest(@stranding.side_records, 12) {
    record.number == @stranding.placeholder
  }

  latest(@stranding.side_records, if has_placeholder { 13 } else { 12 })
      .count(record => record.is_bypass)
    >= 12
}

// A card gets the side that it asks for, unless that would be the 13th bypass in a row.
spec fn Scene.side_for(self, card: Card) -> Side? {
  if @is_bypass(card) and @has_12_bypasses() { none } else { card.side }
}

// Whether this remembers what it should, if it's `before` with one more card.
spec fn Layout.remembers(self, before: Layout, card: Card) -> Bool {
  opaque

  was = before.stranding
  number = before.positions.size
  is_bypass = before.scene().is_bypass(card) and before.scene().side_for(card) is not none
  is_first = was.placeholder == number
  p = @positions.get(number) else return false
  is_rescue =
    was.stranded_by_removal is some(c) and p.covers(c) and not (is_first and card.side is none)
  @stranding.side_records == was.side_records + [SideRecord { number, is_bypass }]
    and @stranding.placeholder
      == (if is_first and card.side is not none { none } else { was.placeholder })
    and @stranding.stranded_by_removal == (if is_rescue { none } else { was.stranded_by_removal })
}

// Whether just this card has left the count toward a side giving way.
spec fn Stranding.has_forgotten(self, before: Stranding, number: Int) -> Bool {
  @side_records == before.side_records.filter(record => record.number != number)
}

// Whether just the column that lags is stranded, and the next card may be a placeholder.
spec fn Layout.expects_a_placeholder(self) -> Bool {
  @stranding.placeholder == @positions.size and every c in 0..@grid.column_count {
    (@stranding.stranded_by_removal == c) == @scene().is_lagging(c)
  }
}

// Whether a card took the leftmost of the equally high places on its side that cover a stranded
// column, or the leftmost of them all if none does.
spec fn Scene.wins_ties(self, p: Position, side: Side?) -> Bool {
  opaque

  covers = @covers_stranded(p.column, p.span)
  every other in 0..@grid.column_count {
    if is_on_side(other, p.span, side, @grid) and @allows(other, p.span, p.y, p.height) {
      if covers == @covers_stranded(other, p.span) { p.column <= other } else { covers }
    }
  }
}

// Whether a card got the one place that the rules leave it.
spec fn Scene.places(self, card: Card, p: Position) -> Bool {
  @is_highest_allowed(p, @side_for(card)) and @wins_ties(p, @side_for(card))
}

// Whether each card from number `first` on that's above an earlier one is within `max_distance` of
// its turn. If none of those is removed, its turn is as many places from the end as its number is.
spec fn Layout.are_near_their_turns(self, first: Int) -> Bool {
  every rank, number in @reading_order {
    turn = @reading_order.size - (@positions.size - number)
    every earlier in @reading_order {
      if first <= number and earlier < number and @positions[earlier].is_below(@positions[number]) {
        turn - rank <= @max_distance
      }
    }
  }
}

// Whether the next card, if it went here, would either get any side that it asks for, or follow 13
// cards on show of which 12 got theirs. Until a card is removed, those have to be the latest 12.
spec fn Layout.is_fair_to(self, card: Card, p: Position) -> Bool {
  among = if @has_removed_any() { 13 } else { 12 }
  card.side is none
    or p.is_at_edge_for(card, @grid)
    or latest(@numbers_on_show(), among).count(number => @got_its_side(number)) >= 12
}

spec fn Layout.got_its_side(self, number: Int) -> Bool {
  0 <= number < @positions.size and @positions[number].is_at_edge_for(@asked[number], @grid)
}

// Whether a card asked for a side, and its pixels reach that edge of the columns.
spec fn Position.is_at_edge_for(self, card: Card, grid: Grid) -> Bool {
  match card.side {
    none => false
    some(:left) => @x == 0
    some(:right) => @x + @width == grid.column_count * (grid.column_width + grid.gap) - grid.gap
  }
}

// The y that's a gap below the lowest bottom of the cards above this one in its columns, or 0 if
// there are none.
spec fn resting_place(cards: [Position], card: Position, gap: Int) -> Int {
  claim result >= 0
  claim every p in cards {
    if card.is_below(p) { p.y + p.height + gap <= result }
  }

  claim result == 0 or any p in cards { card.is_below(p) and p.y + p.height + gap == result }

  last = cards.last() else return 0
  rest = resting_place(cards[..cards.size - 1], card, gap)
  if card.is_below(last) { max(rest, last.y + last.height + gap) } else { rest }
}

// How far a card is below its resting place.
spec fn Layout.slack_of(self, number: Int) -> Int {
  require 0 <= number < @positions.size

  @positions[number].y - resting_place(@shown(), @positions[number], @grid.gap)
}

// Whether this is `before` after one card was given a height, or was removed if that's none.
spec fn Layout.is_changed_from(self, before: Layout, target: Int, height: Length?) -> Bool {
  @positions.size == before.positions.size
    and @asked == before.asked
    and every number, was in before.positions {
      now = @positions[number]
      now.is_in_line_with(was)
        and now.height == (if number == target { height else was.height } else { was.height })
        and @shows(number) == (before.shows(number) and (number != target or height is not none))
        and (@shows(number) or now == was)
    }
    and every number in @reading_order {
      @slack_of(number) == before.slack_of(number) and every other in @reading_order {
        @positions[number].is_below(@positions[other])
          == before.positions[number].is_below(before.positions[other])
      }
    }
}

// Whether a list has just the numbers of the cards whose top moved, in ascending order.
spec fn lists_what_moved(moved: [Size], before: [Position], after: [Position]) -> Bool {
  after.size == before.size
    and are_numbers_in(moved, before)
    and (every number: Size {
      if number < before.size { moved.has(number) == (after[number].y != before[number].y) }
    })
    and every j in 0..moved.size {
      every i in 0..j { moved[i] < moved[j] }
    }
}
