// Returns a layout of columns that are 100 wide.
fn laid_out(columns: Int, cards: [Card], gap: Gap = 0) -> Layout {
  var layout =
    Layout.new(Options { width: columns * (100 + gap) - gap, min_column_width: 100, gap })
  layout.append(cards)
  layout
}

fn small(height: Length) -> Card { Card { height } }
fn wide(height: Length, span: Span = 2) -> Card { Card { height, span } }

// Returns each card's column and y.
fn Layout.places(self) -> List<(Int, Int)> { @positions.map(p => (Int(p.column), p.y)) }

test "an empty layout has columns but no height" {
  layout = laid_out(3, [], gap: 10)
  expect layout.column_count() == 3 and layout.positions.is_empty()
  expect layout.height() == 0 and layout.shortest_column_end() == 0
}

test "each card drops into the shortest column, and a tie goes to the left" {
  layout = laid_out(3, [small(50), small(30), small(30), small(40), small(10), small(5)])
  expect layout.places() == [(0, 0), (1, 0), (2, 0), (1, 30), (2, 30), (2, 40)]
  expect layout.shortest_column_end() == 45 and layout.height() == 70
}

test "a wide card rests on the tallest of its columns, wherever that's highest" {
  layout = laid_out(3, [small(90), small(20), small(40), wide(10)])
  expect layout.places()[3] == (1, 40)
}

test "gaps are between cards, and not after the last one" {
  layout = laid_out(3, [small(90), small(20), small(40), wide(15)], gap: 10)
  expect layout.positions[3]
    == Position { x: 110, y: 50, width: 210, height: 15, column: 1, span: 2 }
  expect layout.shortest_column_end() == 65 and layout.height() == 90
}

test "the shortest column ends at 0 while one is empty" {
  expect laid_out(2, [small(50)], gap: 10).shortest_column_end() == 0
}

test "a card that's too wide is narrowed to the container" {
  layout = laid_out(2, [wide(10, span: Int.max_value())], gap: 10)
  expect layout.positions[0].span == 2 and layout.positions[0].width == 210
  expect layout.card_width(9) == 210 and layout.card_width(1) == 100
}

test "lengths that can't be laid out are refused" {
  expect Length.of(0) is none
    and Length.of((1 << 24) + 1) is none
    and Length.of(1 << 24) is not none
  expect Gap.of(-1) is none and Gap.of(0) is not none and Span.of(0) is none
}

test "cards are read from top to bottom, and then from left to right" {
  // The wide card has to wait for the first column, so the next card is read before it.
  var layout = laid_out(3, [small(50), small(50), wide(10), small(50)])
  expect layout.reading_order == [0, 1, 3, 2]

  layout.append([small(10)])
  expect layout.places() == [(0, 0), (1, 0), (0, 50), (2, 0), (2, 50)]
  expect layout.reading_order == [0, 1, 3, 2, 4]
}
