// The rule for stranded columns, and for when a side gives way. Without it, wide cards or cards
// with a side could pile up beside the shortest column, and a caller who loads until that column
// grows would never stop.
//
// The shortest column *lags* when too many cards lie past its end. The column that lags is normally
// the *stranded* one. But if a column lags just after a removal, it stays the stranded one until a
// card covers it. The *placeholder* doesn't count, since a loader may be about to remove it again.
//
// A stranded column gets two kinds of help. A place that covers it wins a tie, and after 12 cards
// in a row have kept to a side that leaves it out, the next one's side gives way.

part of masonry

// How many cards may lie past the shortest column's end before it lags, if `max_distance` isn't
// less. More would pack hardly any tighter, and would have a loader fetch that many more.
const most_past_shortest = 12

// How many cards in a row may keep to a side that leaves out a stranded column. With no limit, a
// feed whose cards all ask for the left would never stop a loader.
const most_bypasses = 12

// How a card used its side. It's a *bypass* if it kept to a side that left out a stranded column.
data SideRecord { number: Size, is_bypass: Bool }

// All that the rule remembers. Only the functions in this file change it.
type Stranding {
  // One for each card on show, in the order that they were appended.
  side_records: List<SideRecord> = [],

  // The column that lagged just after the latest removal, until a card other than `placeholder`
  // covers it.
  stranded_by_removal: Int? = none,

  // The number of the first card after the latest removal, unless that asked for a side. A loader
  // that has just removed one placeholder may be showing the next.
  placeholder: Size? = none,
}

// Whether what the rule remembers fits the rest of a layout, as it always does between calls.
spec fn Layout.is_stranding_consistent(self) -> Bool {
  are_side_records_of(@stranding.side_records, @reading_order)
    and (every record in @stranding.side_records {
      if record.is_bypass {
        @got_its_side(record.number) and record.number != @stranding.placeholder
      }
    })
    and (if @stranding.stranded_by_removal is some(column) { 0 <= column < @columns.size })
    and (@has_removed_any()
      or (@stranding.stranded_by_removal is none and @stranding.placeholder is none))
}

// What the rule decides for the next card.
data Steering {
  // The side that it gets, which is the one that it asks for unless that gives way.
  side: Side?,

  // The column that it should cover if that costs it no height.
  stranded: Int?,
  is_bypass: Bool,
}

fn Layout.steering_for(self, card: Card) -> Steering {
  claim result.side == @scene().side_for(card)
  claim every c: Int { @is_stranded(c) == (result.stranded == c) }
  claim result.is_bypass == (@scene().is_bypass(card) and result.side is not none)

  stranded = @stranding.stranded_by_removal else @lagging_column()
  would_bypass = @would_bypass(card, stranded)
  if would_bypass and @has_waited_too_long() {
    Steering { side: none, stranded, is_bypass: false }
  } else {
    Steering { side: card.side, stranded, is_bypass: would_bypass }
  }
}

// Returns the shortest column, if too many cards lie past its end.
fn Layout.lagging_column(self) -> Int? {
  claim every c: Int { @is_lagging(c) == (result == c) }

  column = shortest(@columns)
  distance = min(@max_distance, most_past_shortest)
  if @columns[column].end < @reach(column, distance) { column } else { none }
}

// Returns whether a card asks for a side that leaves out the stranded column.
fn Layout.would_bypass(self, card: Card, stranded: Int?) -> Bool {
  proved require every c: Int { @is_stranded(c) == (stranded == c) }
  claim result == @scene().is_bypass(card)

  proof strands_the_same_column(self)
  if card.side is none { return false }
  column = stranded else return false
  span = min(card.span, @grid.column_count)
  (first, _) = @starts_for(span, card.side)
  not (first <= column < first + span)
}

// Returns whether the latest 12 cards on show, leaving out the placeholder, are all bypasses.
fn Layout.has_waited_too_long(self) -> Bool {
  claim result == @scene().has_12_bypasses()

  // If the placeholder is among the latest 12, the row reaches one card further back. It has no
  // side, so it's never a bypass, and 12 bypasses among those 13 have to be all of the others.
  side_records = @stranding.side_records
  has_placeholder =
    side_records.last_items(most_bypasses).any(record => record.number == @stranding.placeholder)
  among = if has_placeholder { most_bypasses + 1 } else { most_bypasses }
  side_records.last_items(among).count(record => record.is_bypass) >= most_bypasses
}

// Takes note of a new card, which was steered to this position.
fn Stranding.note_card(edit self, number: Size, card: Card, steering: Steering, p: Position) {
  proved require p.column + p.span <= Int.max_value()

  @side_records.push(SideRecord { number, is_bypass: steering.is_bypass })
  if @placeholder == number {
    if card.side is none { return }
    @placeholder = none
  }

  if @stranded_by_removal is some(column) and p.column <= column < p.column + p.span {
    @stranded_by_removal = none
  }
}

// Takes a card that's being removed out of the count, so that it neither adds to a row of bypasses
// nor breaks one.
fn Stranding.forget_card(edit self, number: Size) {
  proved require are_in_order(@side_records)
    and any record in @side_records { record.number == number }
  claim @is_without(old self, number)

  _ = @side_records.remove(@side_records.partition_point(record => record.number < number))
}

// Works out afresh which column is stranded, once the cards have slid after a removal. The next
// card may be a placeholder.
fn Layout.strand_afresh(edit self) {
  proved require @has_removed_any()
  claim @expects_a_placeholder()
  claim identical(self, Layout { ..old self, stranding: @stranding })
  claim @stranding.side_records == old @stranding.side_records

  @stranding.stranded_by_removal = @lagging_column()
  @stranding.placeholder = @positions.size
  proof strands_the_same_column(self)
}
