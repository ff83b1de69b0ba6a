// Compares the package with a slow model that tries every pixel row of every column. The model
// remembers nothing but the cards that it has placed, and calls none of the package's code.

import masonry { Card, Layout, Options }
import random

data Rules { columns: Int, gap: Int, max_distance: Int }
data Spot { column: Int, span: Int, y: Int, height: Int }

fn Spot.covers(self, column: Int) -> Bool { @column <= column < @column + @span }

fn Spot.shares_a_column(self, other: Spot) -> Bool {
  @covers(other.column) or other.covers(@column)
}

fn is_allowed(rules: Rules, placed: [Spot], spot: Spot) -> Bool {
  neighbors = placed.filter(other => other.shares_a_column(spot))
  above = neighbors.count(other => other.y + other.height + rules.gap <= spot.y)
  below = neighbors.count(other => spot.y + spot.height + rules.gap <= other.y)
  if above + below < neighbors.size { return false }

  below == 0 or cards_read_after(placed, spot.y, spot.column) <= rules.max_distance
}

fn cards_read_after(placed: [Spot], y: Int, column: Int) -> Int {
  placed.count(other => (y, column) <= (other.y, other.column))
}

fn next_spot(rules: Rules, placed: [Spot], card: Card) -> Spot {
  span = min(card.span, rules.columns)
  ends = List.filled_by(rules.columns, column => column_end(placed, column))
  shortest = ends.find_min_by(end => end) else panic("there's a column")
  next_y = if ends[shortest] == 0 { 0 } else { ends[shortest] + rules.gap }
  is_stranded = cards_read_after(placed, next_y, shortest) > min(rules.max_distance, 12)

  var y = 0
  loop {
    row = List.filled_by(rules.columns - span + 1, column => Spot {
      column,
      span,
      y,
      height: card.height,
    })

    allowed = row.filter(spot => is_allowed(rules, placed, spot))
    if is_stranded and allowed.first_where(spot => spot.covers(shortest)) is some(spot) {
      return spot
    }

    if allowed.first() is some(spot) { return spot }
    y += 1
  }
}

fn column_end(placed: [Spot], column: Int) -> Int {
  placed.filter(spot => spot.covers(column)).map(spot => spot.y + spot.height).max() else 0
}

// Checks all that the layout reports after each batch, and that one batch would give the same.
fn expect_same_as_model(rules: Rules, batches: [List<Card>]) {
  options = Options {
    width: rules.columns * (10 + rules.gap) - rules.gap,
    min_column_width: 10,
    gap: rules.gap,
    max_distance: rules.max_distance,
  }

  var layout = Layout.new(options), placed = List<Spot>()
  for batch in batches {
    layout.append(batch)
    for card in batch { placed.push(next_spot(rules, placed, card)) }

    expect placed == layout.positions.map(p => Spot {
      column: p.column,
      span: p.span,
      y: p.y,
      height: p.height,
    })

    for p in layout.positions {
      expect p.x == p.column * (10 + rules.gap) and p.width == p.span * (10 + rules.gap) - rules.gap
    }

    order = List.filled_by(placed.size, i => i).sorted_by(i => (placed[i].y, placed[i].column))
    expect layout.reading_order.map(i => Int(i)) == order

    ends = List.filled_by(rules.columns, column => column_end(placed, column))
    expect layout.shortest_column_end() == ends.min() and layout.height() == ends.max()
  }

  var at_once = Layout.new(options)
  at_once.append(batches.flat_map(batch => copy batch))
  expect at_once.positions == layout.positions and at_once.reading_order == layout.reading_order
}

// Small numbers make ties and exact fits common.
type Few = Int where 1 <= it <= 6
type Slack = Int where 0 <= it <= 3

// The model is too slow for thousands of cards. A card is a height and a span.
type Batch = List<(Few, Few)> where it.size <= 8
type Batches = List<Batch> where it.size <= 6

test "generated batches match the model" (
  columns: Few,
  gap: Slack,
  max_distance: Slack,
  batches: Batches,
) {
  cards = batches.map(batch => batch.map(((height, span)) => Card { height, span }))
  expect_same_as_model(Rules { columns, gap, max_distance }, cards)
}

test "long feeds with many holes match the model" {
  columns = each(2, 3, 5, 8)
  max_distance = each(0, 1, 4, 12, 1000)
  var rng = random.new(columns + max_distance), batches = List<List<Card>>()
  for _ in 0..12 {
    var batch = List<Card>()
    for _ in 0..10 {
      height = 1 + rng.below(if rng.chance(0.3) { 20 } else { 4 })
      batch.push(Card { height, span: if rng.chance(0.35) { 2 + rng.below(3) } else { 1 } })
    }

    batches.push(batch)
  }

  expect_same_as_model(Rules { columns, gap: each(0, 1), max_distance }, batches)
}
