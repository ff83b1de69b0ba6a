// Places one new card. It tries each column in which the card may start, and takes the highest
// place that has room and that the allowed distance lets it have.

part of masonry

fn Layout.add(edit self, card: Card) {
  claim @positions.size == old @positions.size + 1
  claim @positions[old @positions.size].is_sized_for(card, @grid)
  claim (old self).scene().places(card, @positions[old @positions.size])
  claim @remembers(old self, card)
  claim @asked == old @asked + [card]
  claim (old self).is_fair_to(card, @positions[old @positions.size])

  claim @reading_order.size == old @reading_order.size + 1
  claim every number in 0..@positions.size {
    @shows(number) == ((old self).shows(number) or number == old @positions.size)
  }

  claim every first: Size {
    if (old self).are_near_their_turns(first) { @are_near_their_turns(first) }
  }

  claim tallest_end(@columns) <= tallest_end(old @columns) + most_rows

  steering = @steering_for(card)
  position = @position_for(card, steering.side, steering.stranded)
  bottom = position.y.checked_add(card.height + @grid.gap) else too_tall()
  proof follows_the_rules(self, position, steering.side)
  proof gives_way_fairly(self, card, position)

  spec before = self
  rank = @rank_of(position)
  @stranding.note_card(@positions.size, card, steering, position)
  occupy_all(edit @columns, position.column, position.span, position.y, bottom)
  @reading_order.insert(rank, @positions.size)
  @positions.push(position)
  @asked = proof_only(@asked + [card])
  prove @shown() == before.shown()[..rank] + [position] + before.shown()[rank..]
  proof records_one_more(before.columns, @columns, before.shown(), position, @grid.gap)
  proof records_any_order(@columns, before.shown() + [position], @shown(), @grid.gap)
}

// Returns the highest place for a card on this side, or anywhere if that's none. Of several that
// are equally high, it's the leftmost one that covers the stranded column, or else the leftmost.
fn Layout.position_for(self, card: Card, side: Side?, stranded: Int?) -> Position {
  proved require every c: Int { @is_stranded(c) == (stranded == c) }
  claim result.is_on(@grid) and result.is_sized_for(card, @grid)
  claim is_on_side(result.column, result.span, side, @grid)
  claim @accepts(result.column, result.span, result.y, card.height + @grid.gap)
  claim every column: Int, y: Int {
    if y < result.y and is_on_side(column, result.span, side, @grid) {
      not @accepts(column, result.span, y, card.height + @grid.gap)
    }
  }

  claim result.y <= tallest_end(@columns)
  claim if result.y + card.height + @grid.gap <= Int.max_value() {
    @scene().wins_ties(result, side)
  }

  span = min(card.span, @grid.column_count)
  rows = card.height + @grid.gap
  (first, last) = @starts_for(span, side)
  var column = first, y = @highest_y(first, span, rows)
  for other in first + 1..last + 1 {
    invariant every tried in first..other {
      every higher in 0..y { not @accepts(tried, span, higher, rows) }
    }

    // Of the places so far that are this high, `column` is the one that wins the tie.
    invariant every tried in first..other {
      if @accepts(tried, span, y, rows) { is_preferred(column, tried, span, stranded) }
    }

    // The best place so far is one where the card may go.
    invariant first <= column <= last and @accepts(column, span, y, rows)
    invariant column < other and y <= tallest_end(@columns)

    other_y = @highest_y(other, span, rows)
    wins_tie = stranded is some(at) and column + span <= at and other <= at < other + span
    if other_y < y or (other_y == y and wins_tie) { (column, y) = (other, other_y) }
  }

  x = @grid.left_of(column)
  position = Position { x, y, width: @grid.width_of(span), height: card.height, column, span }
  prove if y + rows <= Int.max_value() { @scene().wins_ties(position, side) } by {
    breaks_ties(self, position, side, stranded)
  }

  position
}

// Returns the first and the last column in which a card may start.
fn Layout.starts_for(self, span: Int, side: Side?) -> (Int, Int) {
  require 1 <= span <= @grid.column_count

  last = @grid.column_count - span
  match side {
    none => (0, last)
    some(:left) => (0, 0)
    some(:right) => (last, last)
  }
}

// Returns the highest that a card can go if it starts in this column. It may always go below the
// cards in its columns, but it only goes in a hole that's within reach.
fn Layout.highest_y(self, column: Int, span: Int, rows: Int) -> Int {
  require 0 <= column and 1 <= span <= @columns.size - column and rows > 0
  claim @accepts(column, span, result, rows)
  claim every y in 0..result { not @accepts(column, span, y, rows) }
  claim result <= tallest_end(@columns)

  covered = @columns[column..column + span]
  first_shared_fit(covered, min(@reach(column, @max_distance), tallest_end(covered)), rows)
}

// Returns the first y at which the next card, if it starts in this column, is within this distance
// of its turn. From there on, it's read after all but that many of the earlier cards.
fn Layout.reach(self, column: Int, distance: Size) -> Int {
  claim result >= 0
  claim every y: Int {
    if y >= 0 { @is_near_turn(column, y, distance) == (y >= result) }
  }

  if @reading_order.size <= distance { return 0 }
  barrier = @positions[@reading_order[@reading_order.size - distance - 1]]
  prove barrier.covers(barrier.column) and barrier.y < @columns[barrier.column].end
  if column > barrier.column { barrier.y } else { barrier.y + 1 }
}
