// Lays out an endless feed of cards in columns. Each card goes as high as it can, and stays there
// when more cards are appended. When a card changes, those below it only slide up or down. Lengths
// are whole pixels, from the container's top left corner.
//
// This file has the public calls. placing.stet finds a new card's place, sliding.stet moves cards
// after a change, and stranding.stet keeps the shortest column growing.

pub module

must only panic explicitly

part placing, sliding, stranding
part proofs/definitions, proofs/limits, proofs/rules
part proofs/recording, proofs/searching, proofs/stacking, proofs/steering, proofs/undoing

import ./column {
  Column, ends_at_last_taken_row, first_shared_fit, occupy_all, same_room_is_same_column, shortest,
  tallest_end, vacate_all,
}
import ./grid { Grid }

// From 1 to 2^24 pixels. `Length.of(n)` is none for any other number.
pub type Length = grid.Length

// From 0 to 2^24 pixels.
pub type Gap = grid.Gap

// A number of columns.
pub type Span = Int where it >= 1

pub data Options {
  // The width of the container.
  width: Length,
  min_column_width: Length,

  // The space between cards, both across and down. There's none at the container's edges.
  gap: Gap = 0,

  // A card may fill a hole if that puts it at most this many places ahead of its turn in the
  // reading order. With 0, no hole is filled.
  max_distance: Size = 12,
}

// A card on the left starts in the first column, and one on the right ends in the last.
pub type Side = left | right

// A card that spans more columns than there are is narrowed to fit. With no side, it goes wherever
// it can be highest.
pub data Card { height: Length, span: Span = 1, side: Side? = none }

// A card's rectangle, and the columns that it covers.
pub data Position { x: Int, y: Int, width: Int, height: Length, column: Size, span: Span }

// Why a change was refused, with the number that it named.
pub type Refusal = no_such_card(Int) | removed(Int)

fn Position.is_read_before(self, other: Position) -> Bool {
  @y < other.y or (@y == other.y and @column < other.column)
}

pub type Layout {
  grid: Grid,
  max_distance: Size,

  // A card takes up its own rows and the gap below it.
  columns: List<Column>,

  // What stranding.stet remembers, to keep the shortest column growing.
  stranding: Stranding = Stranding {},

  // Each card as it was appended, by number.
  asked: ProofOnly<List<Card>> = proof_only([]),

  // Each card's position, in the order that the cards were appended. Its index is its number, so
  // a removed card stays in this list, with the last position that it had.
  pub readonly positions: List<Position>,

  // The numbers of the cards that aren't removed, from top to bottom and then from left to right. A
  // new card may go in the middle, but doesn't change the order of the others.
  pub readonly reading_order: List<Size>,
}
  // No method changes the terms on which cards are placed, or a card's number, columns or width.
  claim every method {
    @grid == old @grid
      and @max_distance == old @max_distance
      and (old @asked).is_prefix_of(@asked)
      and @positions.size >= old @positions.size
      and every number, p in old @positions { @positions[number].is_in_line_with(p) }
  }

  // Only a change moves a card.
  claim every method except [set_height, remove, change] {
    (old @positions).is_prefix_of(@positions)
  }

  // The reading order goes from top to bottom and then from left to right, so it has no card twice.
  claim are_numbers_in(@reading_order, @positions)
  claim is_in_reading_order(@shown())

  // Cards never overlap, and never stick out of the container.
  claim every j in 0..@shown().size {
    every i in 0..j { @shown()[i].is_apart_from(@shown()[j], @grid.gap) }
  }
  claim every p in @positions { p.y >= 0 and p.x >= 0 and p.x + p.width <= @grid.width }

  // Cards line up with the columns.
  claim every p in @positions { p.is_on(@grid) }
  claim @columns.size == @grid.column_count

  // The columns know exactly which rows the cards have left free, and where those cards end.
  claim records(@columns, @shown(), @grid.gap)

  // What's kept about the cards that were appended agrees with the layout.
  claim @asked.size == @positions.size and @reading_order.size <= @positions.size
  claim @is_stranding_consistent()

pub fn Layout.new(options: Options) -> Layout {
  claim never panics
  claim result.positions.is_empty() and result.max_distance == options.max_distance
  claim result.stranding == Stranding {}
  claim result.grid == Grid.new(options.width, options.min_column_width, options.gap)

  grid = Grid.new(options.width, options.min_column_width, options.gap)
  columns = List.filled(grid.column_count, Column.new())
  Layout { grid, max_distance: options.max_distance, columns, positions: [], reading_order: [] }
}

pub fn Layout.column_count(self) -> Int {
  claim never panics

  @grid.column_count
}

// Returns how wide a card of this span will be, so that its height can be measured first.
pub fn Layout.card_width(self, span: Span) -> Int {
  claim never panics

  // It's the columns that the card covers and the gaps between them, whatever has been placed.
  spec covered = min(span, @grid.column_count)
  claim result == covered * @grid.column_width + (covered - 1) * @grid.gap
  claim every p in @positions {
    if p.span == min(span, @column_count()) { p.width == result }
  }

  @grid.width_of(min(span, @grid.column_count))
}

// Places a batch of cards. Their positions go on the end of `positions`.
pub fn Layout.append(edit self, cards: [Card]) {
  claim terminates

  // Each new card gets a rectangle of the size that it asked for.
  claim @positions.size == old @positions.size + cards.size
  claim every i, card in cards {
    @positions[old @positions.size + i].is_sized_for(card, @grid)
  }

  // Each is as wide as `card_width` said beforehand, and what that says doesn't change.
  claim every i, card in cards {
    @positions[old @positions.size + i].width == (old self).card_width(card.span)
  }

  claim every span: Span { @card_width(span) == (old self).card_width(span) }

  // The new cards join the reading order, and no other card joins or leaves it.
  claim @reading_order.size == old @reading_order.size + cards.size
  claim every number in 0..@positions.size {
    @shows(number) == ((old self).shows(number) or number >= old @positions.size)
  }

  // Each took a place on its side that the rules allowed at its turn, and they allowed none there
  // that's higher. Of equally high places, it took the leftmost, unless another covered a stranded
  // column.
  claim every i in 0..cards.size {
    (old self).after_each(cards[..i]) is some(before)
      and before.scene().places(cards[i], @positions[old @positions.size + i])
  }

  // What decides when a column is stranded and a side gives way is kept by the rules too.
  claim every i in 0..cards.size {
    (old self).after_each(cards[..i]) is some(before)
      and (old self).after_each(cards[..i + 1]) is some(after)
      and after.remembers(before, cards[i])
  }

  // A card only misses the edge that it asked for if 12 of the latest 13 on show are at theirs.
  claim @asked == old @asked + cards
  claim every i, card in cards {
    (old self).after_each(cards[..i]) is some(before)
      and before.is_fair_to(card, @positions[old @positions.size + i])
  }

  // One that went in above an earlier card isn't read too far ahead of its turn.
  claim @are_near_their_turns(old @positions.size)

  // Each adds no more than its own rows to the layout's height.
  claim @height() <= (old self).height() + cards.size * most_rows

  // It's the same as adding the cards one at a time, from which proved.stet shows the batch rule.
  claim identical(some(self), (old self).after_each(cards))

  for at, card in cards {
    invariant identical(some(self), (old self).after_each(cards[..at]))
    invariant tallest_end(@columns) <= tallest_end(old @columns) + at * most_rows

    @add(card)
  }
}

// Gives a card a new height, and slides the cards below it to suit. Returns the numbers of the
// cards whose top moved, in ascending order. This card keeps its top, so it isn't among them.
pub fn Layout.set_height(edit self, number: Int, height: Length) -> List<Size> fails Refusal {
  claim terminates
  claim succeeds == (old self).shows(number)
  claim if fails { identical(self, old self) }
  claim if succeeds { @is_changed_from(old self, number, height) }
  claim if succeeds { @positions[number].y == (old @positions)[number].y }
  claim @stranding == old @stranding
  claim if succeeds { lists_what_moved(result, old @positions, @positions) }
  claim @height() <= (old self).height() + most_rows

  @change(@rank_to_change(number), height)
}

// Removes a card, and slides up the cards that rested on it. Returns the numbers of the cards whose
// top moved, in ascending order.
pub fn Layout.remove(edit self, number: Int) -> List<Size> fails Refusal {
  claim terminates
  claim succeeds == (old self).shows(number)
  claim if fails { identical(self, old self) }
  claim if succeeds { @is_changed_from(old self, number, none) }
  claim if succeeds {
    @stranding.has_forgotten(old @stranding, number) and @expects_a_placeholder()
  }

  claim if succeeds { lists_what_moved(result, old @positions, @positions) }
  claim @height() <= (old self).height() + most_rows

  moved = @change(@rank_to_change(number), none)
  @strand_afresh()
  moved
}

// Returns whether a card was removed. It's false for a number that was never given out.
pub fn Layout.is_removed(self, number: Int) -> Bool {
  claim never panics
  claim result == (0 <= number < @positions.size and not @shows(number))

  position = @positions.get(number) else return false

  // A card that's shown is in the reading order just where its position says.
  @reading_order.get(@rank_of(position)) != number
}

// Returns the y at which the shortest column ends, which is 0 while any column is empty. Load more
// cards when the bottom of the screen comes near it.
pub fn Layout.shortest_column_end(self) -> Int {
  claim never panics

  // Every column has a card that reaches this far, and one column has no card that goes further.
  claim result >= 0
  claim result == 0 or every c in 0..@column_count() {
    any p in @shown() { p.covers(c) and p.y + p.height >= result }
  }

  claim any c in 0..@column_count() {
    every p in @shown() {
      if p.covers(c) { p.y + p.height <= result }
    }
  }

  @without_gap(@columns[shortest(@columns)].end)
}

// Returns the y at which the tallest column ends, which is the height to give the container.
pub fn Layout.height(self) -> Int {
  claim never panics
  claim every p in @shown() { p.y + p.height <= result }
  claim result == 0 or any p in @shown() { p.y + p.height == result }

  prove every p in @shown() {
    p.covers(p.column) and p.y + p.height + @grid.gap <= @columns[p.column].end
  }

  @without_gap(tallest_end(@columns))
}

fn Layout.without_gap(self, end: Int) -> Int {
  require end >= 0

  if end == 0 { 0 } else { end - @grid.gap }
}

fn too_tall() -> never { panic("a layout is under 2^63 pixels tall") }

// Returns where in the reading order a card is, or refuses a number that can't be changed.
fn Layout.rank_to_change(self, number: Int) -> Int fails Refusal {
  claim succeeds == @shows(number)
  claim if succeeds {
    0 <= result < @reading_order.size and @reading_order[result] == number
  }

  position = @positions.get(number) else fail :no_such_card(number)
  if @is_removed(number) { fail :removed(number) }
  @rank_of(position)
}

// Returns where in the reading order a card at this position belongs.
fn Layout.rank_of(self, position: Position) -> Int {
  claim never panics
  claim 0 <= result <= @reading_order.size
  claim every rank, p in @shown() { p.precedes(position.y, position.column) == (rank < result) }

  @reading_order.partition_point(index => @positions[index].is_read_before(position))
}
