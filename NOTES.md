# Notes

## Open questions
- **What is a card's "distance from its turn"?** It's taken to be places in the reading order, and
  not pixels: the number of earlier cards that it's read ahead of.
- **Does that limit apply outside holes?** SPEC.md gives it only for holes, so a card may always go
  at the end of its columns, even if that's ahead of many earlier cards. Beside one very tall card,
  card 42 can be read fourth with a `max_distance` of 0. A limit here would leave that column blank.
- **Does "stays within the allowed distance" also mean behind its turn?** It's taken to mean only
  ahead. Any number of later cards may come to be read before a card, even one that filled a hole:
  with a `max_distance` of 2, card 3 can end up 44 places late. The alternative is to close a hole
  once filling it would push a card too far back, which leaves more blank space.

## Rules that must always hold
1. Cards never overlap, and never stick out of the container.
2. Appending a batch never moves a card that's already shown.
3. Adding cards in several batches gives exactly the same layout as adding them at once.
4. A card fills a hole only if it stays within the allowed distance from its turn.
5. Each card goes as high as those rules let it.
6. The reading order has every card once, from top to bottom and then from left to right.
7. The reported end of the shortest column is where that column's lowest card really ends.
8. A card gets the width that `card_width` gave for it before it was appended.
9. The shortest column keeps growing as cards are appended, whatever `max_distance` is.

## Other rules
- Of several equally high places, a card takes the leftmost. But once a card at the end of the
  shortest column would be read ahead of more than 12 cards, or more than `max_distance` if that's
  less, a place that covers that column comes first. That keeps it growing among wide cards.
- If the top of a hole is too far from a card's turn, the card may still take a lower part of it,
  with blank space above. That's level with the last card that it mustn't pass, or a pixel lower if
  it's to that card's left.
- All columns are equally wide. The pixels left over, fewer than one for each column, are on the right.
- A card can't have a height of 0. That usually means it hasn't been measured, and since cards never
  move, it would have no room once it was.
