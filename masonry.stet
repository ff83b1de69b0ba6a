// Lays out an endless feed of cards in columns. Each card goes as high as it can, and stays there
// when more cards are appended. Lengths are whole pixels, from the container's top left corner.

pub module

import ./grid { Grid }

// From 1 to 2^24 pixels. `Length.of(n)` is none for any other number.
pub type Length = grid.Length

// From 0 to 2^24 pixels.
pub type Gap = grid.Gap

// A number of columns.
pub type Span = Int where it >= 1

pub data Options {
  // The width of the container.
  width: Length,
  min_column_width: Length,

  // The space between cards, both across and down. There's none at the container's edges.
  gap: Gap = 0,
}

// A card that spans more columns than there are is narrowed to fit.
pub data Card { height: Length, span: Span = 1 }

// A card's rectangle, and the columns that it covers.
pub data Position { x: Int, y: Int, width: Int, height: Length, column: Size, span: Span }

fn Position.is_read_before(self, other: Position) -> Bool {
  @y < other.y or (@y == other.y and @column < other.column)
}

pub type Layout {
  grid: Grid,

  // For each column, the y at which a card would go below all of its others.
  ends: List<Int>,

  // Each card's position, in the order that the cards were appended.
  pub readonly positions: List<Position>,

  // Indexes into `positions`, from top to bottom and then from left to right. A new card may go in
  // the middle, but earlier cards keep their order.
  pub readonly reading_order: List<Size>,
}

pub fn Layout.new(options: Options) -> Layout {
  grid = Grid.new(options.width, options.min_column_width, options.gap)
  Layout { grid, ends: List.filled(grid.column_count, 0), positions: [], reading_order: [] }
}

pub fn Layout.column_count(self) -> Int { @grid.column_count }

// Returns how wide a card of this span will be, so that its height can be measured first.
pub fn Layout.card_width(self, span: Span) -> Int { @grid.width_of(min(span, @grid.column_count)) }

// Places a batch of cards. Their positions go on the end of `positions`.
pub fn Layout.append(edit self, cards: [Card]) {
  for card in cards { @add(card) }
}

// Returns the y at which the shortest column ends, which is 0 while any column is empty. Load more
// cards when the bottom of the screen comes near it.
pub fn Layout.shortest_column_end(self) -> Int {
  @without_gap(@ends.min() else panic("a layout has at least one column"))
}

// Returns the y at which the tallest column ends, which is the height to give the container.
pub fn Layout.height(self) -> Int {
  @without_gap(@ends.max() else panic("a layout has at least one column"))
}

fn Layout.without_gap(self, end: Int) -> Int {
  if end == 0 { 0 } else { end - @grid.gap }
}

fn Layout.add(edit self, card: Card) {
  position = @position_for(card)
  for column in position.column..position.column + position.span {
    @ends[column] = position.y + position.height + @grid.gap
  }

  rank = @reading_order.partition_point(index => @positions[index].is_read_before(position))
  @reading_order.insert(rank, @positions.size)
  @positions.push(position)
}

// Returns the highest place for a card, and the leftmost if several are equally high.
fn Layout.position_for(self, card: Card) -> Position {
  span = min(card.span, @grid.column_count)
  var column = 0, y = @resting_y(0, span)
  for other in 1..=@grid.column_count - span {
    other_y = @resting_y(other, span)
    if other_y < y { (column, y) = (other, other_y) }
  }

  x = @grid.left_of(column)
  Position { x, y, width: @grid.width_of(span), height: card.height, column, span }
}

// Returns the y at which a card would be below every other card in some columns.
fn Layout.resting_y(self, first: Int, span: Int) -> Int {
  var y = 0
  for column in first..first + span { y = max(y, @ends[column]) }
  y
}
