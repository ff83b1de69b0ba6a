# Notes

## Open questions
- **Should a card give up the highest place so that every loader with a placeholder stops?** They were
  all meant to, but for a few that clashes with rules 5 and 16, which are kept. Take four columns and
  a distance of 0. Each round shows a placeholder 40 high with a span of 2, appends three cards, and
  removes it. The cards are 100 high with a span of 2, 100 high with a span of 3 on the right, and 10
  high with a span of 2 on the right. Only the placeholder ever reaches the first column. After the
  first round there are no ties, and no side may give way, so no rule about stranded columns or the
  count can help. README.md has a second example, which turns on a tie going to the leftmost place,
  and says which loaders do stop. The alternative is to send a card with no side to a stranded column
  even when there's a higher place.

## Rules that must always hold
1. After any mix of appends, height changes and removals, cards stay a gap apart and inside the
   container.
2. Appending a batch never moves a card that's already shown.
3. Between changes, adding cards in several batches gives exactly the same layout as adding them at
   once.
4. A card fills a hole only if, when it's placed, it's within the allowed distance from its turn.
5. Each card is placed as high as those rules let it, among the cards as they then stand. For one
   that keeps to a side, that's in the columns of that side, even if there's a higher place elsewhere.
6. The reading order has every card that isn't removed once, from top to bottom and then from left
   to right.
7. The reported end of the shortest column is where that column's lowest card really ends.
8. A card gets the width that `card_width` gave for it before it was appended.
9. The shortest column keeps growing as cards are appended, whatever `max_distance` is. So it does if
   each round removes a placeholder, within the limit in README.md's "Which loaders stop".
10. A change, which is a new height or a removal, never moves a card sideways or past another in its
    column. It reports exactly the cards that it moved.
11. After a change, every remaining card is exactly as far below its resting place as it was just
    before. That place is a gap below the lowest bottom of the cards above it in its columns, or 0.
12. Changing a card's height and then changing it back, with nothing in between, restores the layout
    exactly, and later cards land where they would have.
13. A card's number never changes, and is never used again. A change to a number that was never
    given out, or is a removed card's, is refused without a crash, and nothing changes.
14. A card on the left starts in the first column, and one on the right ends in the last. The one
    exception is for rule 9: if 12 cards in a row have kept to a side that leaves out a stranded
    column, and the next would too, it's placed as if it had no side. The count then starts again.
15. Asking for a side never changes a card's width or height, and moves no earlier card.
16. A card misses its side only if at least 12 of the latest 13 cards on show asked for a side and got
    it.

## Other rules
- A card's distance from its turn is counted in places of the reading order, and not in pixels. It's
  the number of earlier cards that it's read ahead of, leaving out removed ones.
- The distance only limits the filling of holes. A card may always go at the end of its columns, so
  beside one very tall card, card 42 can be read fourth with a `max_distance` of 0. Sliding isn't
  filling a hole, and no distance limits it.
- The distance only limits how far ahead of its turn a card is. Any number of later cards may come
  to be read before it, even if it filled a hole.
- The shortest column, or the leftmost of several, is *stranded* once a card at its end would be read
  ahead of more than 12 cards, or more than `max_distance` if that's less.
- The first card after the latest removal is taken for a *placeholder*, unless it asks for a side.
- Each removal works out afresh which column is stranded, if any. That one then stays stranded, and
  no other is, until a card other than the placeholder covers it. A new height doesn't end that.
- Of several equally high places, a new card takes the leftmost. But a place that covers a stranded
  column comes first. That keeps it growing among wide cards.
- The 12 cards in a row of rule 14 are the latest that are on show, across batches. A removed card
  neither counts nor breaks the row, and a new height changes nothing. The placeholder is passed over
  in the same way, even while it's on show.
- Once placed, a card with a side is like any other, and doesn't reserve its side.
- If the top of a hole is too far from a card's turn, the card may still take a lower part of it,
  with blank space above. That's level with the last card that it mustn't pass, or a pixel lower if
  it's to that card's left.
- All columns are equally wide. The pixels left over, fewer than one for each column, are on the right.
- A card can't have a height of 0. Give one that hasn't been measured a guess, and change it later.
  To make one take no room, remove it.
