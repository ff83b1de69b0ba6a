# masonry

Steady masonry columns for an endless feed. It drops cards of differing heights into columns, fills
the holes that wide cards leave, and appends new batches without moving what's already shown. It
only works out the positions, and the drawing is yours.

Add it to a Stet program with `stet add PATH_TO_THIS_FOLDER feed/masonry`.

```stet
import feed/masonry { Card, Layout, Length, Options }

data BadHeight { height: Int }

fn main() {
  var layout = Layout.new(Options { width: 410, min_column_width: 180, gap: 10 })
  layout.append([Card { height: 300 }, Card { height: 100 }, Card { height: 150, span: 2 }])

  // Check a height that comes from outside. This card fits in the hole that the wide one left.
  measured = layout.card_width(1) * 3 / 4
  height = Length.of(measured) else fail BadHeight { height: measured }
  layout.append([Card { height }])

  for index in layout.reading_order {
    p = layout.positions[index]
    Console.print("card {index}: {p.width} x {p.height} at ({p.x}, {p.y})")
  }

  Console.print("the shortest column ends at {layout.shortest_column_end()}")
}
```
```text
card 0: 200 x 300 at (0, 0)
card 1: 200 x 100 at (210, 0)
card 3: 200 x 150 at (210, 110)
card 2: 410 x 150 at (0, 310)
the shortest column ends at 460
```

demo/main.stet loads a feed until it fills a screen, and draws it. Build it with
`stet build demo/main.stet -o tmp/demo`, run `tmp/demo > tmp/feed.svg`, and open that in a browser.

## The calls

| Call | What it does |
|-|-|
| `Layout.new(options)` | Makes an empty layout, with as many equal columns as fit. |
| `append(cards)` | Places a batch. Each `Card` has a `height`, and a `span` of 1 unless you say otherwise. |
| `positions` | Each card's `x`, `y`, `width`, `height`, `column` and `span`, in the order appended. |
| `reading_order` | Indexes into `positions`, from top to bottom and then from left to right. |
| `shortest_column_end()` | Where the shortest column ends. Load more when the screen gets near it. |
| `height()` | Where the tallest column ends, which is the height to give the container. |
| `card_width(span)` | How wide a card will be, so that you can measure its height first. |
| `column_count()` | How many columns there are. |

| Option | Default | Meaning |
|-|-|-|
| `width` | | The container's width. |
| `min_column_width` | | A container that's narrower than this has one column, of its own width. |
| `gap` | 0 | The space between cards, across and down. There's none at the edges. |
| `max_distance` | 12 | How many places ahead of its turn in the reading order a card may come by filling a hole. With 0, no hole is filled. |

- Lengths are whole pixels from 1 to 2^24, and a gap may be 0. A span is at least 1, and
  `max_distance` is from 0 to 2^56. A number that's out of range panics where you build the `Card` or
  `Options` or call `card_width`, so pass outside numbers through `Length.of`, `Gap.of`, `Span.of` or
  `Size.of`.
- A card that spans more columns than there are is narrowed to fit.
- A hole is any space above a card in its column. `max_distance` doesn't hold back a card that goes
  at the end of its columns, and doesn't limit how many later cards are read ahead of a card.
- Among many wide cards, the shortest column may stop growing until about 12 cards lie past its end,
  or for longer beside a very tall card. A loader that waits for it loads those cards too.
- When the container's width or a card's height changes, make a new layout and append the cards again.

A million cards in five columns take about half a second. A card's cost grows with the number of
columns times its span, with the holes within `max_distance` of it, and with the cards that it's read
ahead of. So the feed's length hardly matters unless `max_distance` is as large as the feed. Then
every old hole is searched, and 100,000 cards take a quarter of a second, but a million about 20 s.

## What's proved

For every layout and every batch:
- Cards never overlap. They stay a gap apart, and inside the container.
- No method moves an earlier card.
- Each new card gets its height and its span, at the width that `card_width` gave before it was
  appended. That width is the same whatever has been placed, even if nothing has.
- However cards are divided into batches, the layout is the same as if they came at once, down to
  the holes that it remembers.
- A card that fills a hole is read ahead of at most `max_distance` earlier cards.
- Each card goes as high as those rules allow.
- Of several equally high places, it takes the one that NOTES.md describes, which is usually the
  leftmost. So the rules leave each card exactly one place.
- The reading order has every card once, from top to bottom and then from left to right.
- `shortest_column_end` and `height` are where the shortest and the tallest column's cards end.
- The columns are as many and as wide as fit, and no narrower than the minimum unless the container is.
- Appending always ends, and no index or sum goes out of range. No call panics in a feed of up to
  2^37 cards.

The rules for where a card goes are written out in proofs/rules.stet, from the cards alone.

### Where the proofs stop

- They start from numbers that are in range. That's checked where you build a `Card` or `Options`,
  or pass a span to `card_width`.
- Past 2^37 cards, that the layout stays under 2^63 pixels tall is checked for each card, and
  `append` panics if it wouldn't. The other rules hold for every call that returns.
- The batch rule compares real calls of `append`, in proved.stet. Its proof goes through the helper
  `Layout.with_card`, which is proved to return. Only the standard library's claims are assumed.
- They say nothing about time or memory, and a call can still run out of memory.

## What's only tested

- The defaults of `gap`, `max_distance` and `span`, and the limits on lengths.
- The example above. test/readme.sh runs it in a new program, and compares what it prints.
- That the shortest column keeps growing, so that a loader stops. The tests let it fall behind the
  tallest by 12 cards, or `max_distance` if that's less, and one more for each column.
- How tightly cards pack. test/large.stet requires a million random cards and their gaps to cover
  97% of the area. It prints how long they take, but nothing checks that.
- The demo.

As a check on the claims themselves, tests/model.tests compares whole layouts with a slow model
that tries every pixel.
