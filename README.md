# masonry

Steady masonry columns for an endless feed. It drops cards of differing heights into columns, fills
the holes that wide cards leave, and appends new batches without moving what's already shown. A card
can keep to the left or the right side. It can later change its height or be removed, and the others
only slide up or down. The package only works out the positions, and the drawing is yours.

Add it to a Stet program with `stet add PATH_TO_THIS_FOLDER feed/masonry`.

```stet
import feed/masonry { Card, Layout, Length, Options }

data BadHeight { height: Int }

fn main() {
  var layout = Layout.new(Options { width: 410, min_column_width: 180, gap: 10 })
  layout.append([Card { height: 300 }, Card { height: 100 }, Card { height: 150, span: 2 }])

  // Check a height that comes from outside. This card fits in the hole that the wide one left.
  measured = layout.card_width(1) * 3 / 4
  height = Length.of(measured) else fail BadHeight { height: measured }
  layout.append([Card { height }])

  // A sponsored card keeps to the right. With no side, it would go on the left.
  layout.append([Card { height: 80, side: :right }])

  for index in layout.reading_order {
    p = layout.positions[index]
    Console.print("card {index}: {p.width} x {p.height} at ({p.x}, {p.y})")
  }

  Console.print("the shortest column ends at {layout.shortest_column_end()}")

  // A post is hidden. Only the cards that moved have to be drawn again.
  for number in layout.remove(1) {
    Console.print("card {number} slides to {layout.positions[number].y}")
  }

  // Its picture then finishes loading, which is too late to matter.
  moved = layout.set_height(1, 120) catch :removed(_) { [] }
  Console.print("{moved.size} more cards move")
}
```
```text
card 0: 200 x 300 at (0, 0)
card 1: 200 x 100 at (210, 0)
card 3: 200 x 150 at (210, 110)
card 2: 410 x 150 at (0, 310)
card 4: 200 x 80 at (210, 470)
the shortest column ends at 460
card 3 slides to 0
0 more cards move
```

demo/main.stet loads a feed until it fills a screen, and draws it. Build it with
`stet build demo/main.stet -o tmp/demo`, run `tmp/demo > tmp/feed.svg`, and open that in a browser.

## The calls

| Call | What it does |
|-|-|
| `Layout.new(options)` | Makes an empty layout, with as many equal columns as fit. |
| `append(cards)` | Places a batch. Each `Card` has a `height`, and a `span` of 1 and no `side` unless you say otherwise. |
| `set_height(number, height)` | Gives a card a new height. Returns the numbers of the cards whose top moved, in ascending order. The card itself keeps its top, so redraw it as well. |
| `remove(number)` | Removes a card. Returns the cards that moved, in the same way. |
| `is_removed(number)` | Whether a card was removed. It's false for a number that was never given out. |
| `positions` | Each card's `x`, `y`, `width`, `height`, `column` and `span`, in the order appended. A card's index here is its number. A removed card stays, with its last position, so draw from `reading_order`. |
| `reading_order` | The numbers of the cards that aren't removed, from top to bottom and then from left to right. |
| `shortest_column_end()` | Where the shortest column ends. Load more when the screen gets near it. |
| `height()` | Where the tallest column ends, which is the height to give the container. |
| `card_width(span)` | How wide a card will be, so that you can measure its height first. |
| `column_count()` | How many columns there are. |

| Option | Default | Meaning |
|-|-|-|
| `width` | | The container's width. |
| `min_column_width` | | A container that's narrower than this has one column, of its own width. |
| `gap` | 0 | The space between cards, across and down. There's none at the edges. |
| `max_distance` | 12 | How many places ahead of its turn in the reading order a card may come by filling a hole. With 0, no hole is filled. |

- Lengths are whole pixels from 1 to 2^24, and a gap may be 0. A span is at least 1, and
  `max_distance` is from 0 to 2^56. A number that's out of range panics where you build the `Card` or
  `Options` or call `card_width` or `set_height`, so pass outside numbers through `Length.of`,
  `Gap.of`, `Span.of` or `Size.of`. A card's number can be any Int.
- A card that spans more columns than there are is narrowed to fit.
- A hole is any space above a card in its column. `max_distance` doesn't hold back a card that goes
  at the end of its columns, and doesn't limit how many later cards are read ahead of a card.
- Among many wide cards, the shortest column may stop growing until about 12 cards lie past its end,
  or for longer beside a very tall card. A loader that waits for it loads those cards too.
- When the container's width changes, make a new layout and append the cards again.

A card's cost grows with the number of columns times its span, with the holes within `max_distance`
of it, and with the cards that it's read ahead of. So the feed's length hardly matters unless one side
runs ahead, as described below, or `max_distance` is as large as the feed. In that last case every old
hole is searched, and the time is about quadratic.

These times are from a native build on one machine, with batches of 50 and random heights from 60 to
399. The *mixed feed* has five columns, a fifth of its cards two wide, and the rest one wide.

| Feed | `max_distance` | 100,000 cards | A million |
|-|-|-|-|
| The mixed feed | 12 | 0.05 s | 0.6 s |
| The mixed feed | The feed's length | 0.7 s | 85 s |
| The mixed feed, with every tenth card on the right | 12 | 0.05 s | 0.6 s |
| The mixed feed, with every other card on the left | 12 | 0.2 s | 19 s |
| Spans of 3 to 6 in 12 columns | 12 | 0.3 s | 4 s |
| Spans of 3 to 6 in 12 columns | The feed's length | 14 s | Not measured |

## Keeping to a side

Give a card `side: :left` to start it in the first column, or `side: :right` to end it in the last.
It goes as high as it can in those columns, even if there's a higher place elsewhere. So it fills a
hole there if it fits and is within `max_distance`, and otherwise goes at their end. Its size is what
it would be with no side, and any pixels that are left over stay to its right. Once placed, it's like
any other card, and doesn't reserve its side. A pattern that takes a `Card` apart has to name `side`
or end with `..`.

**A side gives way rather than stop a loader.** If every card asked for the left, the other columns
would never grow. So once 12 cards in a row have kept to a side that leaves out a *stranded* column,
which is the shortest one when it's far behind (see NOTES.md), the next that would is placed as if it
had no side. In three columns of equal cards that all ask for the left, that's cards 26, 39, 52 and
so on. Only cards that are still on show count. The first card after the latest removal doesn't break
the row if it has no side, since it may be a loader's placeholder. Leaving that one out, no side gives
way while at least one card in every 13 on show has none.

If more cards ask for a side than its column's share, that column runs ever further ahead, and the
other cards cost more, since they're read ahead of much of the feed.

## Changing and removing cards

A card's *resting place* is a gap below the lowest bottom of the cards above it in its columns, or 0
if there are none. After a change, every remaining card is as far below its resting place as it was
before, which for nearly all is not at all. So growing uses up blank space before it pushes a wide
card down, and shrinking or removing pulls up what rested on the card. Blank space that's left is a
hole like any other.

Both calls fail with a `Refusal`, and change nothing, if the number was never given out
(`:no_such_card(number)`) or is a removed card's (`:removed(number)`).

A change's cost goes with the cards that are read after the changed one, whether they move or not,
and with any that a card slides up past. With a million cards of the mixed feed, a thousand changes
among the last hundred take about 3 ms in all, and one change to the first card takes about 80 ms.

**Correcting every guessed height of a long feed takes quadratic time.** Appending the mixed feed and
then setting each height in order takes 0.02 s for 1,000 cards, 2 s for 10,000 and 18 s for 30,000. So
correct each batch before you append the next.

**Changes and removals loosen the packing,** since cards only slide and are never placed again. Of the
area that 2,000 cards of the mixed feed take, they and their gaps cover 97%. If each batch is appended
with a guess of 230 and then corrected, that's 94% with batches of 20, and 87% with batches of 1,000.
Removing a random tenth of the cards leaves 91%, and removing half leaves 77%.

## Which loaders stop

A loader appends batches until `shortest_column_end()` is far enough down. One that removes no cards
is sure to stop, whatever the cards, the columns and `max_distance` are.

A loader may also show one placeholder with no side in each round, such as a "Loading…" bar, and
remove it before it asks where the shortest column ends. If that's all it removes, it's sure to stop
in any of these cases:
- It removes the placeholder before the batch, or only appends it after the batch.
- The placeholder covers one column, or all of them.
- No card has a side, or they all have the same side and span.

That's tested, and not proved. The layout may differ from the one with no placeholder, and among cards
with sides the loader may fetch about twice as many.

**Nothing can help a caller who removes every card that reaches the shortest column.** Outside those
cases, the placeholder can be the only card that does. In three columns with a `max_distance` of 0,
let each round append a placeholder with a span of 2, a card on the left and an equal one with no
side, and then remove the placeholder. The middle column stays empty for good. It can happen at other
distances too, so give any such loader a limit on its rounds.

## What's proved

After any mix of appends, height changes and removals:
- Cards never overlap. They stay a gap apart, and inside the container.
- The reading order has every card that isn't removed once, from top to bottom and then from left to
  right, and `is_removed` is true of just the others.
- `shortest_column_end` and `height` are where the shortest and the tallest column's cards end.
- The columns are as many and as wide as fit, and no narrower than the minimum unless the container is.

For every batch, whatever came before it:
- Appending moves no earlier card.
- Each new card gets its height, its span (narrowed to fit) and the width that `card_width` gives,
  whatever side it asks for. `card_width` gives the same answer before and after.
- Several batches give the same layout as one, if no card is changed or removed between them.
- A card that fills a hole is read ahead of at most `max_distance` earlier cards, not counting
  removed ones. That's when it's placed: a later change can slide it further ahead.
- A card on the left starts in the first column, and one on the right ends in the last, unless its
  side gives way, as "Keeping to a side" describes. That can only happen if at least 12 of the latest
  13 cards still on show asked for a side and got it. If no card has been removed, it takes all of
  the latest 12.
- Each card is placed as high as those rules allow, among the cards as they then stand. For one that
  keeps to a side, that's in the columns of that side.
- Of several equally high places, it takes the leftmost that covers a stranded column, or else just
  the leftmost. So the rules leave each card exactly one place.

For every change:
- It's refused just when the number was never given out or is a removed card's, and then nothing
  changes.
- Otherwise that card gets its new height and keeps its top, or is removed. No other card is resized
  or removed, and none is renumbered.
- No card moves sideways, or past another in its column.
- Every remaining card is exactly as far below its resting place as it was.
- A removal takes just that card out of the count of 12 after which a side gives way, and a new
  height leaves the count alone.
- It returns exactly the cards whose top moved, in ascending order.
- Changing a height and then changing it back, with nothing in between, restores the layout exactly.
  So later cards land where they would have.

Appends and changes always end, and no index or sum goes out of range. No call panics within a
layout's first 2^37 cards and changes.

The exact rules for where a card goes and how it slides are in proofs/rules.stet. Those about several
batches and about changing back are in proved.stet.

### Where the proofs stop

- They start from numbers that are in range. That's checked where you build a `Card` or `Options`,
  or pass a span to `card_width` or a height to `set_height`.
- Past 2^37 cards and changes, that the layout stays under 2^63 pixels tall is checked for each card
  that's placed or slid, and the call panics if it wouldn't. The other rules hold for every call that
  returns.
- They assume the standard library's claims, and no others.
- They say nothing about time or memory, and a call can still run out of memory.

## What's only tested

- The defaults of `gap`, `max_distance`, `span` and `side`, and the limits on lengths.
- Which of the two refusals a change gets.
- The example above. test/readme.sh runs it in a new program, and compares what it prints.
- That the shortest column keeps growing, so that a loader stops. The tests let it fall behind the
  tallest by 12 cards, or `max_distance` if that's less, and one more for each column. After changes,
  they only require it to catch up. With sides or a placeholder, they only require a loader to
  stop, and with sides it may fall any distance behind.
- How tightly cards with no side pack. test/large.stet requires a million random cards and their gaps
  to cover 97% of the area. It prints how long they take, but nothing checks that. Nothing checks the
  packing after changes or with sides. It's looser when one side runs ahead, since holes elsewhere are
  then beyond `max_distance`.
- The cost of a change. test/large.stet allows half a second for a thousand changes among the last
  hundred cards of a million, none of which has a side. It allows 30 s to show and remove a million
  notices, which takes under a second.
- The demo.

As a check on the claims themselves, tests/model.tests compares whole layouts with a slow model
that tries every pixel, and that after a change moves every card until they all settle.
