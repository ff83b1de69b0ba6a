// The rule for stranded columns, and for when a side gives way.

part of masonry

// How many cards may lie past the shortest column's end before it's stranded, if `max_distance`
// isn't less. More would pack hardly any tighter, and would have a loader fetch that many more.
const most_past_shortest = 12

// How many cards in a row may keep to a side that leaves out a stranded column. With no limit, a
// feed whose cards all ask for the left would never stop a loader.
const most_passes = 12

// A card is a pass if it kept to a side that left out a stranded column.
data Turn { number: Size, is_pass: Bool }

// Returns the side that the next card gets. It's the one that it asks for, unless a stranded column
// has waited too long.
fn Layout.side_for(self, card: Card) -> Side? {
  claim result == @scene().side_for(card)

  if @would_pass_stranded(card) and @has_waited_too_long() { none } else { card.side }
}

// Returns whether the latest 12 cards on show, leaving out the placeholder, are all passes.
fn Layout.has_waited_too_long(self) -> Bool {
  claim result == @scene().has_12_passes()

  has_placeholder = @turns.last_items(most_passes).any(turn => turn.number == @placeholder)
  among = if has_placeholder { most_passes + 1 } else { most_passes }
  @turns.last_items(among).count(turn => turn.is_pass) >= most_passes
}

// Returns whether a card asks for a side that leaves out a stranded column.
fn Layout.would_pass_stranded(self, card: Card) -> Bool {
  claim result == @scene().is_pass(card)

  proof strands_the_same_column(self)
  if card.side is none { return false }
  stranded = @stranded_column() else return false
  span = min(card.span, @grid.column_count)
  (column, _) = @starts_for(span, card.side)
  not (column <= stranded < column + span)
}

// Returns the column that new cards should reach if they can. Without this, a run of wide cards
// would pile up beside it, and a caller who loads until the shortest column grows would never stop.
fn Layout.stranded_column(self) -> Int? {
  claim every c: Int { @is_stranded(c) == (result == c) }

  @left_stranded else @lagging_column()
}

// Returns the shortest column, if too many cards lie past its end.
fn Layout.lagging_column(self) -> Int? {
  claim every c: Int { @is_lagging(c) == (result == c) }

  column = shortest(@columns)
  distance = min(@max_distance, most_past_shortest)
  if @columns[column].end < @reach(column, distance) { column } else { none }
}
