// Asks for a side, as a caller would.

import masonry { Card, Layout, Options }
import ./helpers { laid_out, left, places, right, small, wide }

// These leave a hole from 110 to 310 in the second and third columns.
fn over_a_hole() -> List<Card> { [small(300), small(100), small(100), wide(50, span: 3)] }

test "a card on the right ends in the last column, and is read in its place" {
  layout = laid_out(3, [right(50), small(80)], gap: 10)
  expect places(layout) == [(2, 0), (0, 0)] and layout.reading_order == [1, 0]
  expect layout.shortest_column_end() == 0 and layout.height() == 80
}

test "a card on the left ignores a higher place, and then slides like any other" {
  var layout = laid_out(3, [small(300), small(100), small(200), left(50), small(40)], gap: 10)
  expect places(layout)[3..] == [(0, 310), (1, 110)] and layout.reading_order == [0, 1, 2, 4, 3]
  expect layout.shortest_column_end() == 150 and layout.height() == 360

  expect layout.set_height(0, 120) == [3] and places(layout)[3] == (0, 130)
  expect layout.remove(0) == [3] and places(layout)[3] == (0, 0)
}

test "a wide card on the right covers the last columns" {
  start = [small(100), small(100), small(200)]
  p = laid_out(3, start + [right(60, span: 2)], gap: 10).positions[3]
  expect (p.column, p.y, p.x, p.width) == (1, 210, 110, 210)
  expect places(laid_out(3, start + [wide(60)], gap: 10))[3] == (0, 110)
}

test "a card only fills a hole that's on its side, in one batch or in three" {
  var layout = laid_out(3, over_a_hole(), gap: 10)
  expect places(layout)[3] == (0, 310)

  for batch in [right(150), left(150), small(150)].chunks(each(3, 1)) { layout.append(batch) }
  expect places(layout)[4..] == [(2, 110), (0, 370), (1, 110)]
  expect layout.reading_order == [0, 1, 2, 6, 4, 3, 5]
}

test "a card goes at the end of its side if the hole there is too small or too far" {
  expect places(laid_out(3, over_a_hole() + [right(190)], gap: 10))[4] == (2, 110)
  expect places(laid_out(3, over_a_hole() + [right(191)], gap: 10))[4] == (2, 370)
  expect places(laid_out(3, over_a_hole() + [right(150)], gap: 10, max_distance: 0))[4] == (2, 370)
}

test "a card that covers every column is on both sides" {
  (width, span) = each((320, 9), (150, 1))
  var layout = Layout.new(Options { width, min_column_width: 100, gap: 10 })
  layout.append([right(70, span), left(30, span)])
  expect places(layout) == [(0, 0), (0, 80)]
  expect layout.positions.all(p => p.width == width)
}

test "the pixels that are left over stay to the right of a card on the right" {
  var layout = Layout.new(Options { width: 322, min_column_width: 100, gap: 10 })
  layout.append([right(50)])
  p = layout.positions[0]
  expect (p.column, p.y, p.x, p.width) == (2, 0, 220, 100)
}

test "a card doesn't reserve its side, either above it or below" {
  layout = laid_out(
    3,
    [small(200), small(300), right(50, span: 2), small(100), wide(40, span: 3)],
    gap: 10,
  )
  expect places(layout)[2..] == [(1, 310), (2, 0), (0, 370)]
}

// Returns the numbers of the cards that aren't in this column.
fn numbers_outside(layout: Layout, column: Int) -> List<Int> {
  List
    .filled_by(layout.positions.size, number => number)
    .filter(number => layout.positions[number].column != column)
}

test "a side gives way for one card, after 12 in a row have left out a stranded column" {
  // Cards 1 to 13 lie past the top of the second column, so it's stranded from card 14 on.
  layout = laid_out(3, List.filled(60, left(100)), gap: 10)
  expect numbers_outside(layout, 0) == [26, 39, 52]
  expect [26, 39, 52].map(number => places(layout)[number]) == [(1, 0), (2, 0), (1, 110)]

  // With a distance of 0, the first column is stranded from card 1 on.
  expect numbers_outside(laid_out(3, List.filled(30, right(100)), gap: 10, max_distance: 0), 2)
    == [13, 26]
}

test "both sides count toward the same 12" {
  cards = List.filled_by(16, number => if number % 2 == 0 { left(100) } else { right(100) })
  layout = laid_out(3, cards, gap: 10, max_distance: 0)
  for number in 0..14 { expect layout.positions[number].column == number % 2 * 2 }
  expect places(layout)[14..] == [(1, 0), (2, 770)]
}

test "no side gives way while one card in 13 has none" {
  var layout = laid_out(3, [], gap: 10, max_distance: each(0, 12))
  for _ in 0..20 { layout.append(List.filled(12, right(100)) + [small(1)]) }
  expect numbers_outside(layout, 2) == List.filled_by(20, round => 13 * round + 12)
}

test "no side gives way while the sides keep every column growing" {
  var layout = laid_out(3, [], gap: 10, max_distance: each(0, 12))
  for _ in 0..100 { layout.append([left(100, span: 2), right(10)]) }
  for number, p in layout.positions { expect p.column == number % 2 * 2 }
}

test "a new height neither hastens nor delays the card whose side gives way" {
  var layout = laid_out(3, List.filled(20, left(100)), gap: 10)
  _ = layout.set_height(each(3, 19), 500)
  layout.append(List.filled(10, left(100)))
  expect numbers_outside(layout, 0) == [26]
}

test "a removal only delays the card whose side gives way if it takes one of the 12" {
  (removed, gives_way) = each((13, 26), (14, 27), (19, 27))
  var layout = laid_out(3, List.filled(20, left(100)), gap: 10)
  _ = layout.set_height(3, 500)
  _ = layout.remove(removed)
  layout.append(List.filled(25, left(100)))
  expect numbers_outside(layout, 0) == [gives_way, gives_way + 13]
}

test "removing a card with no side joins the runs before and after it" {
  var layout =
    laid_out(3, List.filled(22, left(100)) + [small(1)] + List.filled(8, left(100)), gap: 10)
  _ = layout.remove(22)
  layout.append(List.filled(5, left(100)))
  expect numbers_outside(layout, 0) == [22, 31]
}

test "of the cards with no side, just the first after a removal leaves a run unbroken" {
  (later, outside) = each(([small(1), left(100)], [20, 27]), ([left(100), small(1)], [21, 34]))
  var layout = laid_out(3, List.filled(20, left(100)), gap: 10)
  _ = layout.remove(0)
  layout.append(later)
  layout.append(List.filled(15, left(100)))
  expect numbers_outside(layout, 0) == outside
}

test "a notice keeps its side, however many were shown and removed before it" {
  (cards, max_distance, y) =
    each((List.filled(1, small(100)) + [left(100)], 0, 220), (List.filled(20, left(100)), 12, 2200))
  var layout = laid_out(3, cards, gap: 10, max_distance: max_distance)
  for number in cards.size..cards.size + 100 {
    layout.append([left(40)])
    expect places(layout)[number] == (0, y)
    _ = layout.remove(number)
  }
}
