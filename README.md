# masonry

This package lays out an endless feed of cards in columns. It puts each card as high as it can go,
fills the holes that wide cards leave, and appends new batches without moving what's already shown.
It only works out the positions, and the drawing is yours.

## Laying out a feed

Add the package to a Stet program with `stet add PATH_TO_THIS_FOLDER feed/masonry`. Then write a
*loader*, which appends batches until the shortest column reaches the bottom of the screen.

```stet
import feed/masonry { Card, Layout, Length, Options }

const screen_height = 600

data BadHeight { height: Int }

// This stands in for your own feed. It has two notes, a wide banner and a picture.
fn next_batch(layout: Layout) -> List<Card> {
  measured = layout.card_width(1) * 3 / 4
  height = Length.of(measured) else fail BadHeight { height: measured }
  [Card { height: 300 }, Card { height: 100 }, Card { height: 120, span: 2 }, Card { height }]
}

fn main() {
  var layout = Layout.new(Options { width: 410, min_column_width: 180, gap: 10 })
  while layout.shortest_column_end() < screen_height {
    batch = next_batch(layout)
    if batch.is_empty() { break }
    layout.append(batch)
  }

  for number in layout.reading_order {
    p = layout.positions[number]
    Console.print("card {number}: {p.width} x {p.height} at ({p.x}, {p.y})")
  }

  Console.print("the container is {layout.height()} high")
}
```
```text
card 0: 200 x 300 at (0, 0)
card 1: 200 x 100 at (210, 0)
card 3: 200 x 150 at (210, 110)
card 2: 410 x 120 at (0, 310)
card 4: 200 x 300 at (0, 440)
card 5: 200 x 100 at (210, 440)
card 7: 200 x 150 at (210, 550)
card 6: 410 x 120 at (0, 750)
the container is 870 high
```

Cards 3 and 7 fill the holes above the banners. Run the loop again as the user scrolls. When the
container's width changes, make a new layout and append the cards again.

To see a larger feed, run `stet build demo/main.stet -o tmp/demo` and `tmp/demo > tmp/feed.svg`, and
open that file in a browser.

## The calls

| Call | What it does |
|-|-|
| `Layout.new(options)` | Makes an empty layout. |
| `append(cards)` | Places a batch. A `Card` has a `height`, a `span` of 1 column by default, and an optional `side`. A span that's too wide is narrowed to fit. |
| `positions` | Lists each card's `x`, `y`, `width`, `height`, `column` and `span`, in the order appended. A card's index here is its number. A removed card stays, with its last position. |
| `reading_order` | Lists the numbers of the cards to draw, from top to bottom and then from left to right. |
| `shortest_column_end()` | Returns where the shortest column ends. |
| `height()` | Returns where the tallest column ends. |
| `card_width(span)` | Returns how wide a card will be, so that you can measure its height first. |
| `column_count()` | Returns how many equal columns fit. |
| `set_height(number, height)` | Gives a card a new height. |
| `remove(number)` | Removes a card. |
| `is_removed(number)` | Returns whether a card was removed. It's false for a number that was never given out. |

| Option | Default | Meaning |
|-|-|-|
| `width` | | This is the container's width. |
| `min_column_width` | | A container that's narrower than this has one column, of its own width. |
| `gap` | 0 | This is the space between cards, across and down. There's none at the edges. |
| `max_distance` | 12 | A card may fill a hole if it's then read ahead of at most this many earlier cards on show. With 0, no hole is filled. |

Lengths are whole pixels from 1 to 2^24, and a gap may be 0. A span is at least 1, and `max_distance`
is from 0 to 2^56. **A number that's out of range panics** where you pass it in, so check outside
numbers with `Length.of`, `Gap.of`, `Span.of` or `Size.of`. A card's number can be any Int.

## Where a card goes

A card takes the highest place that it may. It may always go at the end of its columns. It may fill a
*hole*, which is any space above a card, if it fits and `max_distance` allows. Of equally high places
it takes the leftmost, but one that covers a stranded column comes first.

The shortest column, or the leftmost of several, is *stranded* once a card at its end would be read
ahead of more than 12 cards, or more than `max_distance` if that's less. So among many wide cards, a
loader may fetch about 12 extra before that column grows, or more beside a very tall card.

A column that a removal leaves stranded stays so until a card other than the *placeholder* covers it.
That's the first card after the latest removal, if it has no side, since a loader may remove it again.

**A card can keep to a side.** With `side: :left` it starts in the first column, and with
`side: :right` it ends in the last, even if there's a higher place elsewhere. Once placed, it's like
any other card, and doesn't reserve its side. A pattern that takes a `Card` apart has to name `side`
or end with `..`.

**A side gives way rather than stop a loader.** Once 12 cards in a row have kept to a side that leaves
out a stranded column, the next that would is placed as if it had no side. In three columns of equal
cards that all ask for the left, that's cards 26, 39, 52 and so on. Only cards on show count, and any
that has no side breaks the row, unless it's the placeholder.

## Changing and removing cards

After `set_height` or `remove`, the other cards only slide up or down. Both return the numbers of the
cards whose top moved, in ascending order. A card with a new height keeps its top, so redraw it too.

A card's *resting place* is a gap below the lowest of the cards above it in its columns, or 0 if there
are none. Each card stays as far below its resting place as it was, which for nearly all is not at
all. So growing uses up blank space before it pushes a wide card down, and shrinking or removing pulls
up what rested on the card. Blank space that's left is a hole like any other.

Both calls fail with a `Refusal` if the number was never given out (`:no_such_card(number)`) or is a
removed card's (`:removed(number)`). For a picture that may finish loading after its card is gone,
write `layout.set_height(number, height) catch :removed(_) { [] }`.

## Which loaders stop

A loader that removes no cards is sure to stop, whatever the cards, the columns and `max_distance` are.

A loader may also show one placeholder with no side in each round, such as a "Loading…" bar, and
remove it before it asks where the shortest column ends. If that's all it removes, it's sure to stop
in any of these cases:
- It removes the placeholder before the batch, or only appends it after the batch.
- The placeholder covers one column, or all of them.
- No card has a side, or they all have the same side and span.

The layout may differ from the one with no placeholder, and among cards with sides the loader may
fetch about twice as many.

**Give any other loader that removes cards a limit on its rounds,** since the cards that it removes
may be the only ones to reach the shortest column. In three columns with a `max_distance` of 0, let
each round append a placeholder with a span of 2, a card on the left and an equal one with no side,
and then remove the placeholder. The middle column stays empty for good. It can happen at other
distances too.

## Speed and packing

These figures are from a native build on one machine, with batches of 50 and random heights from 60 to
399. The *mixed feed* has five columns, a fifth of its cards two wide, and the rest one wide.

| Feed | `max_distance` | 100,000 cards | A million |
|-|-|-|-|
| The mixed feed | 12 | 0.05 s | 0.6 s |
| The mixed feed | The feed's length | 0.7 s | 85 s |
| The mixed feed, with every tenth card on the right | 12 | 0.05 s | 0.6 s |
| The mixed feed, with every other card on the left | 12 | 0.2 s | 19 s |
| Spans of 3 to 6 in 12 columns | 12 | 0.3 s | 4 s |
| Spans of 3 to 6 in 12 columns | The feed's length | 14 s | Not measured |

A new card's cost grows with the number of columns times its span, with the holes within
`max_distance` of it, and with the cards that it's read ahead of. A change's cost grows with the cards
that are read after the changed one, and any that a card slides up past. With a million cards of the
mixed feed, a thousand changes among the last hundred take about 3 ms in all, and one change to the
first card takes about 80 ms. Showing and removing a million notices in turn takes under a second.

- **A `max_distance` as large as the feed takes about quadratic time,** since every old hole is searched.
- **A side that gets more than its share of cards runs ever further ahead.** The other cards then cost
  more, and pack more loosely, since their holes are beyond `max_distance`.
- **Correcting every guessed height of a long feed takes quadratic time.** Appending the mixed feed
  and then setting each height in order takes 0.02 s for 1,000 cards, 2 s for 10,000 and 18 s for
  30,000. So correct each batch before you append the next.
- **Changes loosen the packing,** since cards are never placed again. With their gaps, 2,000 cards of
  the mixed feed cover 97% of their area. If each batch is appended with a guess of 230 and then
  corrected, that's 94% with batches of 20, and 87% with batches of 1,000. Removing a random tenth of
  the cards leaves 91%, and removing half leaves 77%.

## What's proved

These hold after any mix of appends, height changes and removals:
- Cards stay a gap apart, and inside the container.
- `reading_order` has every card that isn't removed once, in order, and `is_removed` is true of just
  the others.
- `shortest_column_end` and `height` are where those columns' cards really end.
- The columns are as many and as wide as fit, and no narrower than the minimum unless the container is.

These hold for every batch:
- Appending moves no earlier card.
- Each new card gets its height, its narrowed span and the width that `card_width` gives, which never changes.
- Several batches give the same layout as one, if no card is changed or removed between them.
- Each card gets the one place that "Where a card goes" leaves it. So one that fills a hole is within
  `max_distance` when it's placed, though a later change can slide it further ahead.
- A card misses its side only if at least 12 of the latest 13 on show asked for a side and got it. If
  no card has been removed, it takes all of the latest 12.

These hold for every change:
- It's refused just when the number isn't that of a card on show, and then nothing changes.
- Otherwise just that card is removed, or resized with its top where it was. None is renumbered.
- Every card stays exactly as far below its resting place, and none moves sideways or past another in
  its column. The list of those that moved is exact.
- A removal takes just that card out of the count of 12, and a new height leaves the count alone.
- Changing a height and then changing it straight back restores the layout exactly.

Appends and changes always end, and no index or sum goes out of range. Given numbers that are in
range, no call panics within a layout's first 2^37 cards and changes. Past that, a call checks that
the layout stays under 2^63 pixels tall, and panics if it wouldn't.

The proofs assume only the standard library's claims, and say nothing about time or running out of
memory. The exact rules are in proofs/rules.stet and proved.stet.

## What's only tested

- That loaders stop is only tested. With no sides or changes, the tests let the shortest column fall
  behind the tallest by 12 cards, or `max_distance` if that's less, and one more for each column.
  After changes they only require it to catch up, and with sides or a placeholder, the loader to stop.
- test/large.stet requires a million cards of the mixed feed to cover 97% of their area. It allows
  half a second for the thousand changes above, and 30 s for the million notices. Nothing checks the
  other times, or the packing after changes or with sides.
- Tests cover the defaults, the limits on lengths, which of the two refusals a change gets, the demo
  and the example above.

As a check on the claims themselves, tests/model.tests compares whole layouts with a slow model that
tries every pixel.
