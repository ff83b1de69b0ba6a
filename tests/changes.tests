// Changes cards after they're placed, as a caller would.

import masonry { Card, Layout }
import ./helpers { laid_out, left, places, small, wide }

// Two columns. The wide card rests on the first, and has 40 pixels to spare in the second.
fn sample(max_distance: Size = 12) -> Layout {
  laid_out(2, [small(300), small(100), wide(150), small(150), small(50)], 10, max_distance)
}

test "the sample starts the same at either distance" {
  expect places(sample(each(1, 12))) == [(0, 0), (1, 0), (0, 310), (1, 110), (0, 470)]
}

test "a card that grows uses up the blank space before it pushes a wide card down" {
  var layout = sample()
  expect layout.set_height(3, 190) == []
  expect places(layout) == places(sample()) and layout.positions[3].height == 190

  expect layout.set_height(3, 250) == [2, 4]
  expect places(layout) == [(0, 0), (1, 0), (0, 370), (1, 110), (0, 530)]
  expect layout.shortest_column_end() == 520 and layout.height() == 580

  expect layout.set_height(3, 150) == [2, 4]
  expect layout.positions == sample().positions and layout.reading_order == sample().reading_order
  expect layout.shortest_column_end() == 460 and layout.height() == 520
}

test "a wide card slides up until it rests on another card" {
  var layout = sample()
  expect layout.set_height(0, 100) == [2, 4]
  expect places(layout) == [(0, 0), (1, 0), (0, 270), (1, 110), (0, 430)]
  expect layout.shortest_column_end() == 420 and layout.height() == 480
}

test "a card in the lower part of a hole stays as far below its resting place" {
  cards = [small(50), small(50), small(10), wide(150), wide(9, span: 3), small(20)]
  var layout = laid_out(3, cards, max_distance: 1)
  expect places(layout)[5] == (2, 50)
  expect layout.set_height(2, 30) == [5] and places(layout)[5] == (2, 70)
}

test "the reading order follows the cards that slide" {
  var layout = laid_out(2, [small(10), small(20), small(30), small(30)])
  expect layout.reading_order == [0, 1, 2, 3]
  expect layout.set_height(0, 21) == [2] and layout.reading_order == [0, 1, 3, 2]
  expect layout.set_height(0, 20) == [2] and layout.reading_order == [0, 1, 2, 3]
}

test "a card that's given the height that it has moves nothing" {
  var layout = sample()
  expect layout.set_height(0, 300) == [] and layout.positions == sample().positions
}

test "a removed card leaves the reading order, and takes no room" {
  var layout = sample()
  expect layout.remove(2) == [4] and places(layout)[4] == (0, 310)
  expect layout.reading_order == [0, 1, 3, 4]
  expect layout.shortest_column_end() == 260 and layout.height() == 360
  expect [0, 1, 2, 3, 4].filter(number => layout.is_removed(number)) == [2]

  layout.append([small(40)])
  expect places(layout)[5] == (1, 270) and layout.reading_order == [0, 1, 3, 5, 4]
}

test "the space that a removal leaves is a hole like any other" {
  max_distance = each(12, 1)
  var layout = sample(max_distance)
  expect layout.remove(1) == [3] and places(layout)[3] == (1, 0)

  layout.append([small(100)])
  expect places(layout)[5] == if max_distance == 12 { (1, 160) } else { (1, 470) }
}

test "a removed card counts toward no distance" {
  var kept = sample(max_distance: 1)
  kept.append([small(30)])
  expect places(kept)[5] == (1, 470)

  var removed = sample(max_distance: 1)
  expect removed.remove(4) == []
  removed.append([small(30)])
  expect places(removed)[5] == (1, 270)
}

test "a card may slide up past any number of others, whatever the distance" {
  cards = [small(10), small(1000)] + List.filled(40, wide(20)) + [wide(5, span: 4), small(20)]
  var layout = laid_out(4, cards, max_distance: 0)
  expect layout.reading_order[43] == 43
  expect layout.remove(42) == [43] and places(layout)[43] == (0, 10)
  expect layout.reading_order[..5] == [0, 1, 2, 43, 3]
}

test "a number isn't used again, even once every card is removed" {
  var layout = sample()
  expect layout.remove(0) == [2, 4]
  expect layout.remove(1) == [2, 3, 4]
  expect layout.remove(2) == [4]
  expect layout.remove(3) == []
  expect layout.remove(4) == []
  expect layout.reading_order.is_empty()
  expect layout.height() == 0 and layout.shortest_column_end() == 0

  // It's in the very place where card 0 was.
  layout.append([small(70)])
  expect layout.reading_order == [5] and places(layout)[5] == (0, 0)
  expect layout.is_removed(0) and not layout.is_removed(5)
}

test "a number that was never given out is refused" {
  var layout = sample()
  number = each(5, -1, Int.min_value(), Int.max_value())
  expect layout.set_height(number, 10) fails :no_such_card(number)
  expect layout.remove(number) fails :no_such_card(number)
  expect not layout.is_removed(number)
  expect layout.positions == sample().positions and layout.reading_order == sample().reading_order
}

test "a removed card's number is refused, though another card has slid into its place" {
  var layout = sample()
  _ = layout.remove(1)
  before = copy layout
  expect layout.remove(1) fails :removed(1)
  expect layout.set_height(1, 10) fails :removed(1)
  expect layout.positions == before.positions and layout.reading_order == before.reading_order
  expect layout.height() == 520 and layout.shortest_column_end() == 460
}

test "a removed card keeps its last position through later changes" {
  cards = List.filled(3, small(100)) + [small(50), left(30)]
  var layout = laid_out(3, cards, gap: 10)
  expect layout.remove(3) == [4]
  expect layout.set_height(0, 200) == [4] and places(layout)[4] == (0, 210)
  expect places(layout)[3] == (0, 110) and layout.positions[3].height == 50
}

test "a card keeps the blank above it when all the others are gone" {
  cards = [small(1000), left(100), left(100), wide(100, span: 3), small(50)]
  var layout = laid_out(3, cards, gap: 10, max_distance: 2)
  expect places(layout)[4] == (1, 1010)

  for number in 0..4 { _ = layout.remove(number) }
  expect places(layout)[4] == (1, 1010)
  expect layout.height() == 1060 and layout.shortest_column_end() == 0

  layout.append([small(60)])
  expect places(layout)[5] == (0, 0) and layout.reading_order == [5, 4]
}

// Returns three columns, in which a removal has just left the last one stranded.
fn stranded_by_a_removal() -> Layout {
  var layout = laid_out(3, List.filled(3, wide(100)), gap: 10, max_distance: 0)
  _ = layout.remove(2)
  expect places(layout)[..2] == [(0, 0), (0, 110)]
  layout
}

fn bar() -> Card { wide(40, span: 9) }

test "a placeholder doesn't end the stranding, and the next card to cover the column does" {
  var layout = stranded_by_a_removal()
  layout.append([bar(), wide(100), wide(100)])
  expect places(layout)[3..] == [(0, 220), (1, 270), (0, 380)]
}

test "a card with a side is no placeholder" {
  var layout = stranded_by_a_removal()
  layout.append([Card { ..bar(), side: :left }, wide(100)])
  expect places(layout)[3..] == [(0, 220), (0, 270)]
}

test "another removal works out the stranding afresh" {
  var layout = stranded_by_a_removal()
  layout.append([bar()])
  expect layout.remove(0) == [1, 3]
  layout.append([wide(100)])
  expect places(layout)[4] == (0, 160)
}

test "a new height doesn't work out the stranding afresh" {
  var layout = stranded_by_a_removal()
  layout.append([bar()])
  expect layout.set_height(0, 50) == [1, 3]
  layout.append([wide(100)])
  expect places(layout)[4] == (1, 220)
}
