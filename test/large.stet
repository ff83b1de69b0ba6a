// Lays out a million cards and the most extreme sizes, checks the results, and prints the times.

import masonry { Card, Layout, Options }
import random

const max_length = 1 << 24

data Broken { reason: Text }

fn feed(count: Size) -> List<Card> {
  var rng = random.new(1), cards = List<Card>()
  for _ in 0..count {
    cards.push(Card { height: 60 + rng.below(340), span: if rng.chance(0.2) { 2 } else { 1 } })
  }

  cards
}

// Returns the percentage of the layout that cards and their gaps cover.
fn run(name: Str, options: Options, cards: [Card]) -> Int {
  start = Clock.monotonic()
  var layout = Layout.new(options)
  for batch in cards.chunks(50) { layout.append(batch) }
  Console.print("{name}: {cards.size} cards in {Clock.monotonic() - start}")

  // In reading order, each card has to be below all those before it in its columns.
  var ends = List.filled(layout.column_count(), 0), area = 0
  for index in layout.reading_order {
    p = layout.positions[index]
    for column in p.column..p.column + p.span {
      if p.y < ends[column] { fail Broken { reason: "card {index} overlaps another" } }
      ends[column] = p.y + p.height + options.gap
    }

    area += p.span * (p.height + options.gap)
  }

  if layout.reading_order.size != cards.size { fail Broken { reason: "a card is missing" } }
  area * 100 / (layout.column_count() * (layout.height() + options.gap))
}

fn main() {
  screen = Options { width: 1200, min_column_width: 220, gap: 10 }
  covered = run("five columns", screen, feed(1_000_000))
  if covered < 97 { fail Broken { reason: "only {covered}% is covered" } }

  _ = run("any distance", Options { ..screen, max_distance: 1_000_000 }, feed(50_000))

  tallest = List.filled(100_000, Card { height: max_length })
  _ = run("tallest cards", Options { ..screen, gap: max_length }, tallest)

  widest = [Card { height: 1 }, Card { height: 1, span: max_length }, Card { height: 1 }]
  _ = run("a million columns", Options { width: max_length, min_column_width: 16 }, widest)
}
