// Compares the package with a slow model that tries every pixel row of every column. The model
// remembers only the cards that it has placed and a History, and calls none of the package's code.

import masonry { Card, Layout, Length, Options, Side }
import random

data Rules { columns: Int, gap: Int, max_distance: Int }
data Spot { column: Int, span: Int, y: Int, height: Int }

fn Spot.covers(self, column: Int) -> Bool { @column <= column < @column + @span }

fn Spot.shares_a_column(self, other: Spot) -> Bool {
  @covers(other.column) or other.covers(@column)
}

fn is_on_side(rules: Rules, spot: Spot, side: Side?) -> Bool {
  match side {
    none => true
    some(:left) => spot.covers(0)
    some(:right) => spot.covers(rules.columns - 1)
  }
}

fn is_allowed(rules: Rules, placed: [Spot], spot: Spot) -> Bool {
  neighbors = placed.filter(other => other.shares_a_column(spot))
  above = neighbors.count(other => other.y + other.height + rules.gap <= spot.y)
  below = neighbors.count(other => spot.y + spot.height + rules.gap <= other.y)
  if above + below < neighbors.size { return false }

  below == 0 or cards_read_after(placed, spot.y, spot.column) <= rules.max_distance
}

fn cards_read_after(placed: [Spot], y: Int, column: Int) -> Int {
  placed.count(other => (y, column) <= (other.y, other.column))
}

// Returns the shortest column, if a card at its end would be read ahead of too many others.
fn lagging(rules: Rules, placed: [Spot]) -> Int? {
  ends = List.filled_by(rules.columns, column => column_end(placed, column))
  shortest = ends.find_min_by(end => end) else panic("there's a column")
  next_y = if ends[shortest] == 0 { 0 } else { ends[shortest] + rules.gap }
  ahead_of = cards_read_after(placed, next_y, shortest)
  if ahead_of > min(rules.max_distance, 12) { shortest } else { none }
}

data History {
  // Every card that was appended, by number.
  cards: List<Card> = [],

  // The numbers of those that kept to a side that left out a stranded column.
  bypasses: List<Int> = [],
  latest_removal: Removal? = none,
}

data Removal { next_number: Int, lagging: Int? }

fn History.may_be_placeholder(self, number: Int) -> Bool {
  @latest_removal?.next_number == number and @cards[number].side is none
}

fn History.stranded(self, rules: Rules, shown: Spots) -> Int? {
  if @latest_removal is some(removal) and removal.lagging is some(column) {
    since = shown.keys().filter(n => n >= removal.next_number and not @may_be_placeholder(n))
    if not since.any(n => shown[n].covers(column)) { return column }
  }

  lagging(rules, shown.values())
}

fn History.bypasses_in_a_row(self, shown: Spots) -> Int {
  var count = 0
  for number in shown.keys().filter(n => not @may_be_placeholder(n)).sorted() {
    count = if @bypasses.has(number) { count + 1 } else { 0 }
  }

  count
}

fn next_spot(rules: Rules, shown: Spots, card: Card, edit history: History) -> Spot {
  placed = shown.values()
  span = min(card.span, rules.columns)
  stranded = history.stranded(rules, shown)
  from_edge = stranded.map(c => if card.side == :left { c } else { rules.columns - 1 - c })
  is_bypass = card.side is not none and from_edge is some(columns) and columns >= span
  side = if is_bypass and history.bypasses_in_a_row(shown) >= 12 { none } else { card.side }
  if is_bypass and side is not none { history.bypasses.push(history.cards.size) }
  history.cards.push(card)

  var y = 0
  loop {
    row = List.filled_by(rules.columns - span + 1, column => Spot {
      column,
      span,
      y,
      height: card.height,
    })

    allowed = row.filter(spot => is_on_side(rules, spot, side) and is_allowed(rules, placed, spot))
    if stranded is some(c) and allowed.first_where(spot => spot.covers(c)) is some(spot) {
      return spot
    }

    if allowed.first() is some(spot) { return spot }
    y += 1
  }
}

fn column_end(placed: [Spot], column: Int) -> Int {
  placed.filter(spot => spot.covers(column)).map(spot => spot.y + spot.height).max() else 0
}

// The cards that are shown, by number.
type Spots = Map<Int, Spot>

// Returns the y that's a gap below the lowest of some cards, or 0 if there are none.
fn resting_place(rules: Rules, shown: Spots, above: [Int]) -> Int {
  above.map(number => shown[number].y + shown[number].height + rules.gap).max() else 0
}

// Returns the cards after one is given a height, or removed if that's none. It moves every card
// again and again, until each is as far below its resting place as it was.
fn changed(rules: Rules, before: Spots, target: Int, height: Length?) -> Spots {
  var after = copy before
  if height is some(new_height) {
    after[target].height = new_height
  } else {
    after.retain((number, _) => number != target)
  }

  loop {
    last_round = copy after
    for number in last_round.keys() {
      spot = before[number]
      above = before.keys().filter(n => before[n].shares_a_column(spot) and before[n].y < spot.y)
      slack = spot.y - resting_place(rules, before, above)
      after[number].y = resting_place(rules, after, above.filter(n => after.has(n))) + slack
    }

    if after == last_round { return after }
  }
}

fn Rules.options(self) -> Options {
  Options {
    width: @columns * (10 + @gap) - @gap,
    min_column_width: 10,
    gap: @gap,
    max_distance: @max_distance,
  }
}

// Checks all that the layout reports.
fn expect_shows(layout: Layout, rules: Rules, shown: Spots, history: History) {
  expect layout.positions.size == history.cards.size
  for number, p in layout.positions {
    expect layout.is_removed(number) == not shown.has(number)
    if shown.get(number) is some(spot) {
      expect spot == Spot { column: p.column, span: p.span, y: p.y, height: p.height }
    }

    expect p.x == p.column * (10 + rules.gap) and p.width == p.span * (10 + rules.gap) - rules.gap
  }

  order = shown.keys().sorted_by(number => (shown[number].y, shown[number].column))
  expect layout.reading_order.map(number => Int(number)) == order

  ends = List.filled_by(rules.columns, column => column_end(shown.values(), column))
  expect layout.shortest_column_end() == ends.min() and layout.height() == ends.max()
}

// A change names a card's number, and its new height or none to remove it.
type Call = append(List<Card>) | change(Int, Length?)

fn make_change(edit layout: Layout, number: Int, height: Length?) -> List<Int> {
  moved = if height is some(h) { layout.set_height(number, h) } else { layout.remove(number) }
  moved.map(each => Int(each))
}

// Checks the layout after each call. A second one gets the cards between changes in one batch, and
// has each new height undone and then given again, and it has to end up the same.
fn expect_same_as_model(rules: Rules, calls: [Call]) {
  var layout = Layout.new(rules.options()), shown = Spots(), history = History {}
  var other = Layout.new(rules.options()), waiting = List<Card>()
  for call in calls {
    match call {
      :append(batch) => {
        layout.append(batch)
        waiting.extend(batch)
        for card in batch {
          number = history.cards.size
          shown[number] = next_spot(rules, shown, card, edit history)
        }
      }
      :change(number, height) if shown.has(number) => {
        after = changed(rules, shown, number, height)
        moved = after.keys().filter(n => after[n].y != shown[n].y).sorted()
        expect make_change(edit layout, number, height) == moved

        other.append(replace(edit waiting, []))
        if height is some(new_height) {
          before = copy other
          _ = other.set_height(number, new_height)
          expect make_change(edit other, number, shown[number].height) == moved
          expect other.positions == before.positions and other.reading_order == before.reading_order
        }

        _ = make_change(edit other, number, height)
        shown = after
        if height is none {
          history.latest_removal = Removal {
            next_number: history.cards.size,
            lagging: lagging(rules, shown.values()),
          }
        }
      }
      :change(number, height) if 0 <= number < history.cards.size => {
        expect make_change(edit layout, number, height) fails :removed(number)
      }
      :change(number, height) => {
        expect make_change(edit layout, number, height) fails :no_such_card(number)
      }
    }

    expect_shows(layout, rules, shown, history)
  }

  other.append(waiting)
  expect other.positions == layout.positions and other.reading_order == layout.reading_order
}

// Small numbers make ties and exact fits common.
type Few = Int where 1 <= it <= 6
type UpToThree = Int where 0 <= it <= 3

// The model is too slow for thousands of cards. A card is a height, a span and a side.
type Batch = List<(Few, Few, Side?)> where it.size <= 8
type Batches = List<Batch> where it.size <= 6

// Few generated batches have no side at all, so a test can have the sides left out.
fn appending(batch: Batch, has_sides: Bool) -> Call {
  :append(batch.map(((height, span, side)) => Card {
    height,
    span,
    side: if has_sides { side } else { none },
  }))
}

// A step is a batch, and then a change to a card that may not be there.
type Number = Int where -1 <= it <= 15
type Steps = List<(Batch, Number, Few?)> where it.size <= 6

fn calls_for(steps: Steps, has_sides: Bool) -> List<Call> {
  var calls = List<Call>()
  for (batch, number, height) in steps {
    calls.push(appending(batch, has_sides))
    calls.push(:change(number, height))
  }

  calls
}

test "generated batches match the model" (
  columns: Few,
  gap: UpToThree,
  max_distance: UpToThree,
  batches: Batches,
) {
  calls = batches.map(batch => appending(batch, has_sides: false))
  expect_same_as_model(Rules { columns, gap, max_distance }, calls)
}

test "generated batches and changes match the model, with sides and without" (
  columns: Few,
  gap: UpToThree,
  max_distance: UpToThree,
  steps: Steps,
) {
  for has_sides in [false, true] {
    expect_same_as_model(Rules { columns, gap, max_distance }, calls_for(steps, has_sides))
  }
}

fn random_height(edit rng: random.Rng) -> Length {
  1 + rng.below(if rng.chance(0.3) { 20 } else { 4 })
}

fn random_cards(edit rng: random.Rng, size: Int) -> List<Card> {
  var batch = List<Card>()
  for _ in 0..size {
    height = random_height(edit rng)
    batch.push(Card { height, span: if rng.chance(0.35) { 2 + rng.below(3) } else { 1 } })
  }

  batch
}

test "long feeds with many holes match the model" {
  columns = each(2, 3, 5, 8)
  max_distance = each(0, 1, 4, 12, 1000)
  var rng = random.new(columns + max_distance), calls = List<Call>()
  for _ in 0..12 { calls.push(:append(random_cards(edit rng, 10))) }

  expect_same_as_model(Rules { columns, gap: each(0, 1), max_distance }, calls)
}

test "long feeds with many changes match the model" {
  columns = each(1, 2, 3, 5, 8)
  max_distance = each(0, 1, 4, 1000)
  var rng = random.new(columns + max_distance), calls = List<Call>()
  for batch in 1..=12 {
    calls.push(:append(random_cards(edit rng, 5)))
    for _ in 0..rng.below(5) {
      number = rng.below(5 * batch)
      calls.push(:change(number, if rng.chance(0.6) { random_height(edit rng) } else { none }))
    }
  }

  expect_same_as_model(Rules { columns, gap: each(0, 1), max_distance }, calls)
}

test "long feeds with sides match the model" {
  columns = each(2, 3, 6)
  max_distance = each(0, 4, 1000)

  // In some of these, every card asks for a side.
  (percent_left, percent_right) = each((15, 15), (50, 50), (100, 0), (0, 95))
  var rng = random.new(columns + max_distance + percent_left), calls = List<Call>()
  for round in 1..=10 {
    var batch = random_cards(edit rng, 6)
    for edit card in batch {
      roll = rng.below(100)
      if roll < percent_left { card.side = :left }
      if roll >= 100 - percent_right { card.side = :right }
    }

    calls.push(:append(batch))
    height: Length? = if rng.chance(0.6) { random_height(edit rng) } else { none }
    calls.push(:change(rng.below(6 * round), height))
  }

  expect_same_as_model(Rules { columns, gap: each(0, 1), max_distance }, calls)
}

test "loaders that remove a placeholder match the model" {
  columns = each(3, 5)
  max_distance = each(0, 4, 12)
  side: Side? = each(none, some(Side.left), some(Side.right))
  var rng = random.new(columns + max_distance), calls = List<Call>(), count = 0
  for _ in 0..20 {
    placeholder = Card { height: 2, span: 1 + rng.below(columns) }
    card = Card { height: 1 + rng.below(3), span: 2, side }
    batch = [placeholder] + List.filled(rng.below(6), card)
    calls.push(:append(batch))
    calls.push(:change(count, none))
    count += batch.size
  }

  expect_same_as_model(Rules { columns, gap: each(0, 1), max_distance }, calls)
}
