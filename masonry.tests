import random
import ./tests/helpers { laid_out, places, small, wide }

test "an empty layout has columns but no height" {
  layout = laid_out(3, [], gap: 10)
  expect layout.column_count() == 3 and layout.positions.is_empty()
  expect layout.height() == 0 and layout.shortest_column_end() == 0
}

test "the defaults are the ones that README.md gives" {
  options = Options { width: 200, min_column_width: 100 }
  expect options.gap == 0 and options.max_distance == 12
  expect Card { height: 1 }.span == 1 and Card { height: 1 }.side is none
}

test "by default cards touch, and a hole is filled from 12 places back but not from 13" {
  ahead_of = each(12, 13)
  var layout = Layout.new(Options { width: 200, min_column_width: 100 })
  layout.append([small(100)] + List.filled(ahead_of, wide(10)) + [small(100)])

  last = layout.positions[ahead_of + 1]
  expect (last.x, last.y) == if ahead_of == 12 { (100, 0) } else { (0, 230) }
}

test "each card drops into the shortest column, and a tie goes to the left" {
  layout = laid_out(3, [small(50), small(30), small(30), small(40), small(10), small(5)])
  expect places(layout) == [(0, 0), (1, 0), (2, 0), (1, 30), (2, 30), (2, 40)]
  expect layout.shortest_column_end() == 45 and layout.height() == 70
}

test "a wide card rests on the tallest of its columns, wherever that's highest" {
  layout = laid_out(3, [small(90), small(20), small(40), wide(10)])
  expect places(layout)[3] == (1, 40)
}

test "gaps are between cards, and not after the last one" {
  layout = laid_out(3, [small(90), small(20), small(40), wide(15)], gap: 10)
  expect layout.positions[3]
    == Position { x: 110, y: 50, width: 210, height: 15, column: 1, span: 2 }
  expect layout.shortest_column_end() == 65 and layout.height() == 90
}

test "the shortest column ends at 0 while one is empty" {
  expect laid_out(2, [small(50)], gap: 10).shortest_column_end() == 0
}

test "a card that's too wide is narrowed to the container" {
  layout = laid_out(2, [wide(10, span: Int.max_value())], gap: 10)
  expect layout.positions[0].span == 2 and layout.positions[0].width == 210
  expect layout.card_width(9) == 210 and layout.card_width(1) == 100
}

test "an empty layout knows how wide a card will be" {
  layout = Layout.new(Options { width: 1000, min_column_width: 220, gap: 10 })
  expect [1, 2, 3, 4, 5].map(span => layout.card_width(span)) == [242, 494, 746, 998, 998]
}

test "a card gets the width at which it was measured, however long before" {
  var layout = Layout.new(Options { width: each(80, 430, 1003), min_column_width: 100, gap: 7 })
  spans: List<Span> = [3, 1, 2, 50, 1]
  at_first = spans.map(span => layout.card_width(span))
  for number, span in spans {
    expect layout.card_width(span) == at_first[number]
    layout.append([wide(40, span)])
    expect layout.positions[number].width == at_first[number]
  }
}

test "lengths that can't be laid out are refused" {
  expect Length.of(0) is none
    and Length.of((1 << 24) + 1) is none
    and Length.of(1 << 24) is not none
  expect Gap.of(-1) is none and Gap.of(0) is not none and Span.of(0) is none
  expect Gap.of((1 << 24) + 1) is none and Gap.of(1 << 24) is not none
  expect Length.of(1) is not none and Span.of(1) is not none
}

test "cards are read from top to bottom, and then from left to right" {
  // The wide card has to wait for the first column, so the next card is read before it.
  var layout = laid_out(3, [small(50), small(50), wide(10), small(50)])
  expect layout.reading_order == [0, 1, 3, 2]

  layout.append([small(10)])
  expect places(layout) == [(0, 0), (1, 0), (0, 50), (2, 0), (2, 50)]
  expect layout.reading_order == [0, 1, 3, 2, 4]
}

test "a small card fills the hole that a wide card left" {
  layout = laid_out(2, [small(100), small(30), wide(20), small(71), small(40), small(30)])
  expect places(layout)[2..] == [(0, 100), (0, 120), (1, 30), (1, 70)]
  expect layout.reading_order == [0, 1, 4, 5, 2, 3]
  expect layout.shortest_column_end() == 120 and layout.height() == 191
}

test "a card in a hole keeps the gap on both sides" {
  start = [small(100), small(30), wide(20)]
  expect places(laid_out(2, start + [small(60)], gap: 10))[3] == (1, 40)
  expect places(laid_out(2, start + [small(61)], gap: 10))[3] == (0, 140)
}

test "a wide card fills the space that several holes share" {
  layout = laid_out(3, [small(100), small(30), small(50), wide(20, span: 3), wide(50), small(20)])
  expect places(layout)[4..] == [(1, 50), (1, 30)]
}

test "a hole is remembered from one batch to the next" {
  var layout = laid_out(2, [small(100), small(30), wide(20)])
  layout.append([])
  layout.append([small(70)])
  expect places(layout) == [(0, 0), (1, 0), (0, 100), (1, 30)]
}

test "a hole is filled from exactly the allowed distance, and no further" {
  cards = [small(100), small(30), wide(20), wide(20), wide(20), small(70)]
  expect laid_out(2, cards, max_distance: 3).reading_order == [0, 1, 5, 2, 3, 4]
  expect places(laid_out(2, cards, max_distance: 2))[5] == (0, 160)
}

test "no hole is filled if the allowed distance is 0" {
  expect places(laid_out(2, [small(100), wide(20), small(1)], max_distance: 0))[2] == (0, 120)
}

test "the lower part of a hole is used if its top is too far from the card's turn" {
  // The last card may only be read ahead of the widest one, so it has to follow the one at y = 50.
  rest = [wide(150), wide(9, span: 3), small(20)]
  on_right = laid_out(3, [small(50), small(50), small(10)] + rest, max_distance: 1)
  expect places(on_right)[3..] == [(0, 50), (0, 200), (2, 50)]

  // To the left of that card, it would be read first if they were level.
  on_left = laid_out(
    4,
    [small(10), small(70), wide(50), wide(150), wide(9, span: 4), small(20)],
    max_distance: 1,
  )
  expect places(on_left)[3..] == [(2, 50), (0, 200), (0, 51)]
}

// These two show what `max_distance` doesn't limit.
test "a card at the end of its column may be any distance ahead of its turn" {
  cards = [small(10), small(1000)] + List.filled(40, wide(20)) + [small(20)]
  layout = laid_out(4, cards, max_distance: 0)
  expect places(layout)[42] == (0, 10) and layout.reading_order[3] == 42
}

test "a card that filled a hole may fall any distance behind its turn" {
  cards = [small(1000), small(900), wide(10, span: 3), wide(100)] + List.filled(45, small(20))
  layout = laid_out(3, cards, max_distance: 2)
  expect places(layout)[2..4] == [(0, 1000), (1, 900)] and layout.reading_order[47] == 3
}

test "a run of wide cards moves over once the column beside it is out of reach" {
  layout = laid_out(3, List.filled(5, wide(100)), max_distance: 1)
  expect places(layout) == [(0, 0), (0, 100), (0, 200), (1, 300), (0, 400)]
  expect layout.shortest_column_end() == 400
}

test "a run of wide cards moves over once 13 lie past the column beside it, at a large distance" {
  layout = laid_out(3, List.filled(15, wide(100)) + [small(100)], max_distance: each(14, 1 << 56))
  expect places(layout)[13..15] == [(0, 1300), (1, 1400)]

  // The space that they left is now a hole, which is filled as any other is.
  expect places(layout)[15] == (2, 0)
}

test "the shortest column keeps up in a feed that has only wide cards" {
  columns = each(2..10)
  max_distance = each(0, 1, 12)
  layout =
    laid_out(columns, List.filled(300, wide(100, span: each(2..6))), max_distance: max_distance)
  expect layout.height() - layout.shortest_column_end() <= (max_distance + columns) * 100
}

type Few = Int where 1 <= it <= 12
type Little = Int where 0 <= it <= 12
type Percent = Int where 0 <= it <= 100

data RandomFeed { columns: Few, gap: Little, tallest: Few, seed: Int }

// Appends 200 cards, and checks after each how far the shortest column is behind the tallest.
fn RandomFeed.expect_keeps_up(self, max_distance: Size, percent_wide: Percent) {
  var layout = laid_out(@columns, [], @gap, max_distance), rng = random.new(@seed)
  narrowest = 2 + rng.below(4)
  choices = 1 + rng.below(3)
  for _ in 0..200 {
    span = if rng.below(100) < percent_wide { narrowest + rng.below(choices) } else { 1 }
    layout.append([Card { height: 1 + rng.below(@tallest), span }])
    behind = layout.height() - layout.shortest_column_end()
    expect behind <= (min(max_distance, 12) + @columns) * (@tallest + @gap)
  }
}

test "the shortest column keeps up with wide cards of mixed heights and spans" (
  feed: RandomFeed,
  max_distance: Little,
) {
  feed.expect_keeps_up(max_distance, percent_wide: 100)
}

test "the shortest column keeps up in any feed, however far back holes may be filled" (
  feed: RandomFeed,
  max_distance: Size,
  percent_wide: Percent,
) {
  feed.expect_keeps_up(max_distance, percent_wide)
}
