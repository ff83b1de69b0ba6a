// The layouts and cards that the tests share.

import masonry { Card, Gap, Layout, Length, Options, Span }

// Returns a layout of columns that are 100 wide.
pub fn laid_out(columns: Int, cards: [Card], gap: Gap = 0, max_distance: Size = 12) -> Layout {
  width = columns * (100 + gap) - gap
  var layout = Layout.new(Options { width, min_column_width: 100, gap, max_distance })
  layout.append(cards)
  layout
}

// Returns each card's column and y.
pub fn places(layout: Layout) -> List<(Int, Int)> {
  layout.positions.map(p => (Int(p.column), p.y))
}

pub fn small(height: Length) -> Card { Card { height } }
pub fn wide(height: Length, span: Span = 2) -> Card { Card { height, span } }
pub fn left(height: Length, span: Span = 1) -> Card { Card { height, span, side: :left } }
pub fn right(height: Length, span: Span = 1) -> Card { Card { height, span, side: :right } }
