// Checks that loaders stop. The later ones show a placeholder card in each round, and remove it.

import masonry { Card, Layout, Length, Side, Span }
import random
import ./helpers { laid_out, left, right, small, wide }

type Few = Int where 1 <= it <= 9

test "with no placeholder, a loader stops after 20 wide cards, or 280 on the left" {
  (card, count) = each((wide(100), 20), (left(100), 280))
  var layout = laid_out(3, [], gap: 10)
  while layout.shortest_column_end() < 1000 { layout.append(List.filled(10, card)) }
  expect layout.reading_order.size == count
}

test "a loader fills a screen with a few wide cards, even if holes may be filled from any distance" {
  var layout = laid_out(3, [], max_distance: 1 << 56)
  while layout.shortest_column_end() < 1000 {
    expect layout.positions.size < 20
    layout.append([wide(200)])
  }
}

test "a loader still stops after changes have left the columns uneven" (
  columns: Few,
  span: Few,
  max_distance: Size,
  seed: Int,
) {
  var layout = laid_out(columns, [], 0, max_distance), rng = random.new(seed)
  for _ in 0..40 {
    layout.append([wide(1 + rng.below(10), span: 1 + rng.below(3))])
  }

  for number in 0..40 {
    if rng.chance(0.3) {
      _ = layout.remove(number)
    } else if rng.chance(0.3) {
      _ = layout.set_height(number, 1 + rng.below(100))
    }
  }

  // This is enough cards to fill every column that far, and for 12 more to strand the shortest.
  goal = layout.height() + 10
  most = (goal / 10 + 1) * columns + 12 + columns
  layout.append(List.filled(most, wide(10, span)))
  expect layout.shortest_column_end() >= goal
}

type Kinds = List<(Few, Few, Side?)> where 1 <= it.size <= 4

test "a loader stops, whatever sides the cards ask for" (
  columns: Few,
  max_distance: Size,
  kinds: Kinds,
) {
  var layout = laid_out(columns, [], 10, max_distance)
  batch = kinds.map(((tens, span, side)) => Card { height: 10 * tens, span, side })

  // A column needs 10 cards at most, once 13 lie past it, and one card in 13 is free to go there.
  while layout.shortest_column_end() < 190 {
    expect layout.positions.size < 13 * (10 * columns + 13)
    layout.append(batch)
  }
}

// What a round does, in order. It shows the placeholder, loads a batch and removes the placeholder.
type Order = show_load_remove | show_remove_load | load_show_remove

fn placeholder(span: Span, height: Length = 40) -> Card { Card { height, span } }

fn play_round(edit layout: Layout, order: Order, shown: Card, batch: [Card]) {
  if order == :load_show_remove { layout.append(batch) }
  number = layout.positions.size
  layout.append([shown])
  if order == :show_load_remove { layout.append(batch) }
  _ = layout.remove(number)
  if order == :show_remove_load { layout.append(batch) }
}

// Repeats a round until a screen 1,000 high is full, and expects at most `most` cards on show.
fn expect_fills_screen(take layout: Layout, order: Order, shown: Card, batch: [Card], most: Int) {
  while layout.shortest_column_end() < 1000 {
    play_round(edit layout, order, shown, batch)
    expect layout.reading_order.size <= most
  }
}

test "a loader with a bar stops among wide cards" {
  batch = List.filled(each(10, 1), wide(100))
  expect_fills_screen(
    laid_out(each(3, 5), [], gap: 10),
    each(Order.all),
    placeholder(9),
    batch,
    most: 100,
  )
}

test "a loader with a placeholder stops among cards with a side" {
  (columns, side, most) = each((3, Side.left, 600), (5, Side.right, 1200))
  batch = List.filled(each(10, 1, 20), Card { height: 100, side })
  expect_fills_screen(
    laid_out(columns, [], gap: 10),
    each(Order.all),
    placeholder(each(9, 1)),
    batch,
    most,
  )
}

test "a bar costs no card its side while every other card has none" {
  var layout = laid_out(3, [], gap: 10)
  batch = [left(100), small(100)]
  for round in 0..100 {
    play_round(edit layout, :show_load_remove, placeholder(9), batch)
    expect layout.positions[3 * round + 1].column == 0
  }
}

// This is the limit that README.md gives. In three columns, it turns on a tie going to the leftmost
// place. In four, there are no ties after the first round, and each card keeps its highest place.
test "a wide placeholder can be all that reaches a column, unless it's removed before the batch" {
  in_three: List<Card> = [left(100), small(100)]
  in_four: List<Card> = [wide(100), right(100, span: 3), right(10, span: 2)]
  (columns, batch) = each((3, in_three), (4, in_four))
  start = laid_out(columns, [], gap: 10, max_distance: 0)
  var layout = copy start
  for _ in 0..100 {
    play_round(edit layout, :show_load_remove, placeholder(2), batch)
  }

  expect layout.shortest_column_end() == 0

  expect_fills_screen(start, :show_remove_load, placeholder(2), batch, most: 100)
}

type BatchSize = Int where 1 <= it <= 30

// A placeholder's height is in tens of pixels, as a card's is below, which makes ties common.
data Loader { columns: Few, span: Few, tens: Few, batch_size: BatchSize }

// Returns a few cards for a feed to repeat. Luck can't then end a loader that would go on for ever.
fn pattern(seed: Int, columns: Int) -> List<Card> {
  var rng = random.new(seed), cards = List<Card>()
  for _ in 0..1 + rng.below(4) {
    cards.push(Card { height: 10 + 10 * rng.below(9), span: 1 + rng.below(columns) })
  }

  cards
}

// Loads a repeating feed at each of several distances, and expects the shortest column to reach 190
// within the most cards that the rules could need.
fn Loader.expect_stops(self, order: Order, feed: [Card]) {
  // One card in 13 is free to leave its side. But a placeholder on show can then hide the other
  // short columns, until one card is level with its end and 13 more lie past that.
  one_in = if order == :show_load_remove { 13 + 14 } else { 13 }
  for max_distance in [0, 3, 12, 1000] {
    var layout = laid_out(@columns, [], 10, max_distance)

    // A column needs 10 cards at most, once 13 lie past it.
    while layout.shortest_column_end() < 190 {
      loaded = layout.reading_order.size
      expect loaded < one_in * (10 * @columns + 13)
      batch = List.filled_by(@batch_size, at => feed[(loaded + at) % feed.size])
      play_round(edit layout, order, placeholder(@span, 10 * @tens), batch)
    }
  }
}

test "any loader with a placeholder stops, if no card has a side" (loader: Loader, seed: Int) {
  for order in Order.all { loader.expect_stops(order, pattern(seed, loader.columns)) }
}

// In half of these feeds, every card has a side.
fn pattern_with_sides(seed: Int, columns: Int) -> List<Card> {
  var rng = random.new(~seed), cards = pattern(seed, columns)
  is_mixed = rng.chance(0.5)
  for edit card in cards {
    if not is_mixed or rng.chance(0.7) { card.side = rng.choice(Side.all) }
  }

  cards
}

test "any loader stops if it appends nothing while its placeholder is on show" (
  loader: Loader,
  seed: Int,
) {
  feed = pattern_with_sides(seed, loader.columns)
  loader.expect_stops(:show_remove_load, feed)
  loader.expect_stops(:load_show_remove, feed)
}

test "any loader stops if its placeholder covers one column or all" (loader: Loader, seed: Int) {
  feed = pattern_with_sides(seed, loader.columns)
  Loader { ..loader, span: 1 }.expect_stops(:show_load_remove, feed)
  Loader { ..loader, span: loader.columns }.expect_stops(:show_load_remove, feed)
}

test "any loader stops if its cards all have the same side and span" (
  loader: Loader,
  side: Side,
  span: Few,
  seed: Int,
) {
  feed = pattern(seed, loader.columns).map(card => Card { ..card, span, side })
  for order in Order.all { loader.expect_stops(order, feed) }
}

test "a loader stops though its bar only lets a side give way in every other round" {
  loader = Loader { columns: 4, span: 4, tens: 1, batch_size: 12 }
  loader.expect_stops(:show_load_remove, [right(10)])
}
