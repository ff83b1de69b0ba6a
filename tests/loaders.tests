// Runs loaders that show a placeholder card in each round, and remove it again.

import masonry { Card, Layout, Length, Options, Span }

// What a round does, in order. It shows the placeholder, loads a batch and removes the placeholder.
type Order = show_load_remove | show_remove_load | load_show_remove

fn empty(columns: Int, max_distance: Size = 12) -> Layout {
  Layout.new(Options { width: columns * 110 - 10, min_column_width: 100, gap: 10, max_distance })
}

fn placeholder(span: Span, height: Length = 40) -> Card { Card { height, span } }

fn play_round(edit layout: Layout, order: Order, shown: Card, batch: [Card]) {
  if order == :load_show_remove { layout.append(batch) }
  number = layout.positions.size
  layout.append([shown])
  if order == :show_load_remove { layout.append(batch) }
  _ = layout.remove(number)
  if order == :show_remove_load { layout.append(batch) }
}

// Repeats a round until the shortest column ends at 1,000, and expects at most `most` cards on
// show.
fn expect_stops(take layout: Layout, order: Order, shown: Card, batch: [Card], most: Int) {
  while layout.shortest_column_end() < 1000 {
    play_round(edit layout, order, shown, batch)
    expect layout.reading_order.size <= most
  }
}

test "a loader with a bar stops among wide cards" {
  batch = List.filled(each(10, 1), Card { height: 100, span: 2 })
  expect_stops(empty(each(3, 5)), each(Order.all), placeholder(9), batch, most: 100)
}
