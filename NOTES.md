# Notes

README.md says what *stranded*, *placeholder* and *resting place* mean.

## Rules that must always hold
1. After any mix of appends, height changes and removals, cards stay a gap apart and inside the
   container.
2. Appending a batch never moves a card that's already shown, whatever sides its cards ask for.
3. Between changes, adding cards in several batches gives exactly the same layout as adding them at
   once.
4. A card fills a hole only if, when it's placed, it's within the allowed distance from its turn.
5. Each card is placed as high as those rules let it, among the cards as they then stand. For one
   that keeps to a side, that's in the columns of that side, even if there's a higher place elsewhere.
6. The reading order has every card that isn't removed once, from top to bottom and then from left
   to right.
7. The reported end of the shortest column is where that column's lowest card really ends.
8. A card gets its own height, and the width that `card_width` gave for it before it was appended,
   whatever side it asks for.
9. The shortest column keeps growing as cards are appended, whatever `max_distance` is. So it does if
   each round removes a placeholder, within the limit in README.md's "Which loaders stop".
10. A change, which is a new height or a removal, never moves a card sideways or past another in its
    column. It reports exactly the cards that it moved.
11. After a change, every remaining card is exactly as far below its resting place as it was just
    before.
12. Changing a card's height and then changing it back, with nothing in between, restores the layout
    exactly, and later cards land where they would have.
13. A card's number never changes, and is never used again. A change to a number that was never
    given out, or is a removed card's, is refused without a crash, and nothing changes.
14. A card on the left starts in the first column, and one on the right ends in the last. The one
    exception is for rule 9: if 12 cards in a row have kept to a side that leaves out a stranded
    column, and the next would too, it's placed as if it had no side. The count then starts again.
    The 12 are the latest on show, across batches and on either side. Neither a removed card nor the
    placeholder counts or breaks the row, and a new height changes nothing. So a card misses its side
    only if at least 12 of the latest 13 cards on show asked for a side and got it.

## Other rules
- Each removal works out afresh which column is stranded, if any. While that one stays stranded, no
  other is, and a new height doesn't end that.
- If the top of a hole is too far from a card's turn, the card may still take a lower part of it,
  with blank space above. That's level with the last card that it must be read after, or a pixel
  lower if it's to that card's left.
- Any number of later cards may come to be read before a card, even if it filled a hole.
- The pixels that the columns leave over, fewer than one for each column, are on the right.
- A card can't have a height of 0. Give one that hasn't been measured a guess, and change it later.
  To make one take no room, remove it.
