// Loads a made-up feed until it fills a screen, and prints the layout as an SVG picture. Each batch
// has its own color, and each card shows its turn in the feed and its place in the reading order.

import markup
import masonry { Card, Layout, Length, Options, Position }
import random

const screen_width = 1000
const screen_height = 1300
const batch_size = 8
const colors: List<Text> = ["#f6c9a8", "#b9dcc3", "#b5cdf0", "#f3dd94", "#d9c2ec", "#f2b8c0"]

// A note has a height of its own, and a picture's height follows from the width that it's given.
fn next_card(layout: Layout, edit rng: random.Rng) -> Card {
  if rng.chance(0.45) { return Card { height: 50 + rng.below(60) } }

  span = if rng.chance(0.4) { 2 } else { 1 }
  percent_of_width = if span == 2 { 40 + rng.below(35) } else { 70 + rng.below(80) }
  height = Length.of(layout.card_width(span) * percent_of_width / 100)
  Card { height: height else panic("the columns are wide enough to show a picture"), span }
}

fn drawn_card(p: Position, turn: Int, rank: Int) -> Html {
  color = colors[turn / batch_size % colors.size]
  """
    <g transform="translate({p.x} {p.y})">
      <rect width="{p.width}" height="{p.height}" rx="8" fill="{color}"/>
      <text x="12" y="30"><tspan font-size="20">{turn}</tspan> is read at {rank}</text>
    </g>

    """
}

fn main() {
  var layout = Layout.new(Options { width: screen_width, min_column_width: 180, gap: 10 })
  var rng = random.new(7)
  while layout.shortest_column_end() < screen_height {
    var batch = List<Card>()
    for _ in 0..batch_size { batch.push(next_card(layout, edit rng)) }
    layout.append(batch)
  }

  var cards = List<Html>()
  for rank, turn in layout.reading_order {
    cards.push(drawn_card(layout.positions[turn], turn, rank))
  }

  end = layout.shortest_column_end()
  picture: Html = """
    <svg xmlns="http://www.w3.org/2000/svg" width="{screen_width}" height="{layout.height()}" font-family="sans-serif" font-size="13">
    {cards}<line x1="0" x2="{screen_width}" y1="{end}" y2="{end}" stroke="#444" stroke-dasharray="6"/>
    </svg>
    """
  Console.print(picture.text())
}
