// Lays out and changes a million cards and the most extreme sizes, checks the results, and prints
// the times.

import masonry { Card, Layout, Options, Side }
import random

const max_length = 1 << 24

data Broken { reason: Text }

fn feed(count: Size) -> List<Card> {
  var rng = random.new(1), cards = List<Card>()
  for _ in 0..count {
    cards.push(Card { height: 60 + rng.below(340), span: if rng.chance(0.2) { 2 } else { 1 } })
  }

  cards
}

// Has every so many cards ask for a side.
fn with_sides(take cards: List<Card>, side: Side, one_in: Size) -> List<Card> {
  for number in 0..cards.size by one_in { cards[number].side = side }
  cards
}

// Checks a layout, and returns the percentage of it that cards and their gaps cover.
fn check(layout: Layout, gap: Int) -> Int {
  // In reading order, each card has to be below all those before it in its columns.
  var ends = List.filled(layout.column_count(), 0), area = 0
  for index in layout.reading_order {
    p = layout.positions[index]
    for column in p.column..p.column + p.span {
      if p.y < ends[column] { fail Broken { reason: "card {index} overlaps another" } }
      ends[column] = p.y + p.height + gap
    }

    area += p.span * (p.height + gap)
  }

  area * 100 / (layout.column_count() * (layout.height() + gap))
}

// Returns the layout of some cards, and the percentage of it that's covered.
fn run(name: Str, options: Options, cards: [Card]) -> (Layout, Int) {
  start = Clock.monotonic()
  var layout = Layout.new(options)
  for batch in cards.chunks(50) { layout.append(batch) }
  Console.print("{name}: {cards.size} cards in {Clock.monotonic() - start}")

  if layout.reading_order.size != cards.size { fail Broken { reason: "a card is missing" } }
  covered = check(layout, options.gap)
  (layout, covered)
}

// Makes a thousand changes among the last hundred cards. Every twentieth is a removal.
fn change_the_end(edit layout: Layout, gap: Int) {
  var rng = random.new(2), numbers = List.filled_by(100, back => layout.positions.size - 1 - back)
  start = Clock.monotonic()
  for change in 0..1000 {
    at = rng.below(numbers.size)
    if change % 20 == 0 {
      _ = layout.remove(numbers.remove(at))
    } else {
      _ = layout.set_height(numbers[at], 60 + rng.below(340))
    }
  }

  // It takes a few milliseconds, so even a slow machine has plenty of time.
  time = Clock.monotonic() - start
  Console.print("  a thousand changes at the end in {time}")
  if time > 500ms { fail Broken { reason: "the changes took {time}" } }
  _ = check(layout, gap)
}

// Shows and removes a notice again and again. Those that are gone mustn't slow down the later ones.
fn flash_notices(edit layout: Layout) {
  start = Clock.monotonic()
  for _ in 0..1_000_000 {
    layout.append([Card { height: 40, side: :left }])
    _ = layout.remove(layout.positions.size - 1)
    if Clock.monotonic() - start > 30s { fail Broken { reason: "the notices took over 30 s" } }
  }

  Console.print("  a million notices come and go in {Clock.monotonic() - start}")
}

// Makes the first card as tall as can be, puts it back, and removes it.
fn change_the_top(edit layout: Layout, gap: Int) {
  before = copy layout
  start = Clock.monotonic()
  moved = layout.set_height(0, max_length)
  Console.print("  a change at the top moves {moved.size} cards in {Clock.monotonic() - start}")
  _ = check(layout, gap)

  _ = layout.set_height(0, before.positions[0].height)
  if layout.positions != before.positions or layout.reading_order != before.reading_order {
    fail Broken { reason: "changing a height back didn't restore the layout" }
  }

  _ = layout.remove(0)
  _ = check(layout, gap)
}

fn main() {
  screen = Options { width: 1200, min_column_width: 220, gap: 10 }
  var (mixed, covered) = run("five columns", screen, feed(1_000_000))
  if covered < 97 { fail Broken { reason: "only {covered}% is covered" } }
  change_the_end(edit mixed, screen.gap)
  change_the_top(edit mixed, screen.gap)

  // With no wide cards to tie the columns together, one slides past much of the reading order.
  var (narrow, _) = run("no wide cards", screen, List.filled(1_000_000, Card { height: 100 }))
  change_the_top(edit narrow, screen.gap)

  (sided, _) = run("a tenth on the right", screen, with_sides(feed(1_000_000), :right, 10))
  for number in 0..sided.positions.size by 10 {
    p = sided.positions[number]
    if p.x + p.width != sided.card_width(5) { fail Broken { reason: "card {number} is adrift" } }
  }

  // One side runs far ahead here, so the other cards are read ahead of much of the feed.
  _ = run("half on the left", screen, with_sides(feed(100_000), :left, 2))
  var (leaning, _) = run("all on the left", screen, with_sides(feed(100_000), :left, 1))
  flash_notices(edit leaning)

  _ = run("any distance", Options { ..screen, max_distance: 1_000_000 }, feed(50_000))

  tallest = List.filled(100_000, Card { height: max_length })
  var (tall, _) = run("tallest cards", Options { ..screen, gap: max_length }, tallest)
  change_the_top(edit tall, max_length)

  widest = [Card { height: 1 }, Card { height: 1, span: max_length }, Card { height: 1 }]
  var (wide, _) =
    run("a million columns", Options { width: max_length, min_column_width: 16 }, widest)
  change_the_top(edit wide, 0)
}
