# Reviews

## 2027-01-06, after cards got sides

**No bug found.**

### What was tried
All of it was from a separate program that adds the package, as a user's would.
- 4,000 random feeds with batches, sides, height changes and removals, against a new model in Python.
  Positions, the reading order, both ends, the moved cards and the refusals all matched. They had many
  ties, gaps of 0, heights of 2^24, the largest span and distance, and the extreme card numbers. A side
  gave way about 1,900 times.
- 150,000 random repeating feeds, with and without sides, in 2 to 12 columns. None stopped the
  shortest column for good.
- Times for up to a million cards, changing the columns, the distance, the share of wide cards and
  the sides. They agree with README.md.
- README.md's example, the demo, and a caller's own `stet test` and `stet release`.

### For the owner to decide
Each follows the rules in NOTES.md, but could surprise a user. A place is (column, y). Columns are 100
wide with a gap of 10, and the distance is the default unless it's given.

1. **A side gives way, though the ticket has no exception.** This is NOTES.md's first open question,
   and the caller isn't told when it happens.
   - In three columns, with equal cards that ask for the left and the right in turn, cards 26, 39 and
     52 go in the middle.
   - In two columns, with equal cards that all ask for the right, card 25 goes to (0, 0), which is the
     very top of the other side.
   - Removed cards still count. In three columns with a distance of 0, append two cards 100 high, the
     second on the left. Then show a notice on the left and remove it, again and again. The 13th goes
     to (1, 0), with only two other cards on show.
   - A loader still fetches a lot. To fill 1,000 pixels of five columns with cards 100 high takes 50
     cards, or 534 if they all ask for the left.
2. **Once one side runs more than `max_distance` cards ahead, the other columns' holes stay empty.**
   Its cards count towards every other card's distance. README.md only warns of the time.
   - In three columns, append 20 cards 100 high on the left, one 500 high on the right, one 100 high
     with a span of 2 on the right, and one 100 high with no side. The last goes to (1, 620), and leaves
     500 blank pixels at the top of that column. After only 5 cards on the left, it goes to (1, 0).
   - In five columns of 1,000 random cards, a fifth of them wide, cards and gaps cover 97% of the area
     above the shortest column's end. With every third card on the left, they cover 79%.
3. **A card keeps the blank space above it, even when nothing else is left.** In three columns with a
   distance of 2, append a card 1,000 high, two 100 high on the left, one 100 high with a span of 3, and
   one 50 high. The last takes the lower part of a hole, at (1, 1010). Remove the other four. It stays
   there, and the height is 1,060 for one card of 50. That's rule 11.
4. **Correcting every height of a long feed takes quadratic time.** NOTES.md suggests a guess and a
   later change, and there's no call that changes many cards at once. In five columns, appending them
   all and then setting each height in order takes 0.03 s for 1,000 cards, 3 s for 10,000 and 23 s for
   30,000. Changes to the latest cards are slower too when one side runs ahead. With half of 100,000
   cards on the left, changing the last hundred takes 69 ms, against 0.4 ms with no sides.

## 2027-01-06, a second look

**One bug found.** Columns are 100 wide with a gap of 10, and the distance is the default unless it's
given.

### Bug: a loader never stops if it shows a placeholder card and then removes it
The loader runs while `shortest_column_end() < 1000`. There are three columns (width 320), and the
placeholder is `Card { height: 40, span: 9 }`, like a "Loading…" bar.

| Each round of the loader | Cards on show when it stops | The same with no placeholder |
|-|-|-|
| Append the placeholder, append ten of `Card { height: 100, span: 2 }`, and remove the placeholder. | It never stops. | 20 |
| Append the placeholder, remove it, and append ten of `Card { height: 100, side: :left }`. | It never stops. | 280 |

- **The right answer** is that both stop. NOTES.md's rule 9 says that the shortest column keeps growing
  as cards are appended, and its first open question counts a loader that never stops as breaking that
  rule. README.md says that a side gives way rather than stop a loader. It warns of no such case.
- **What it did:** both were cut off after 100,000 appended cards. 90,910 were on show, `height()` was
  10,000,090, and `shortest_column_end()` was still 0.
- The first has no sides at all. It also happens with random heights, in five columns, and with batches
  of up to 14, but not of 20. The second also happens with a placeholder of one column, or one that's
  appended after the batch, and with batches of 12, but not of 13.
- I saw no single placement or slide that broke another rule, so keeping rule 9 here may mean changing
  one of them.

### What was tried
All of it was from separate programs that add the package.
- Loaders that change cards between batches. With new heights alone, 20,000 repeating feeds in 2 to 40
  columns all stopped. Removals led to the bug above.
- This version against the two before it, on four feeds of a million cards with no sides. The layouts
  were the same, and the times were within the noise.
- 2,000 random runs with sides, changes and extreme numbers, in a caller built natively, as JavaScript
  and as Wasm. All three agreed.
- Cards saved as bytes before there were sides, which still load. Cards read from JSON, where a bad
  height, span or side is refused.
- Misuse. Editing `positions` or `reading_order` doesn't compile, a number that's out of range panics in
  the caller's line, and changing a copy of a layout leaves the original alone.
- Packing in 3 to 40 columns, and a feed of 200,000 cards that removes its oldest as it grows. It stays
  packed, and its height doesn't creep up.
- Times for eight kinds of feed, with banners, very tall cards and sides, at the default distance and
  with no limit.

### For the owner to decide
1. **With no real limit on `max_distance`, a long feed is slower than README.md says.** It gives a
   quarter of a second for 100,000 cards and 20 s for a million. In five columns, with heights from 60
   to 399 and a fifth of the cards two wide, they took 1 s and 87 s. Earlier versions also took 1 s, and
   README.md's other times were close on this machine. Wider cards cost more: 100,000 with spans of 3 to
   6 in 12 columns took 14 s, against 0.3 s at the default distance.
2. **Changes loosen the packing, and README.md's 97% is only for appends.** Take 2,000 of those cards in
   five columns. Appending them with a guess of 230 and correcting each batch covers 94% of the area with
   batches of 20, and 87% with batches of 1,000. Removing a random tenth leaves 90%, and half leaves 76%.
   That follows from cards only sliding.
