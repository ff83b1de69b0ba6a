// The bounds that the proofs use, and where each comes from.

part of masonry

// A card's height is a Length, so no card is taller than this, or can grow by more.
const most_height = grid.max_length

// The most rows that a card takes up, which is the greatest height and the greatest gap. No new
// card or change adds more than this to a layout's height.
internal const most_rows = most_height + grid.max_length

// The most items that a list can hold at run time. A proof's lists have no such limit, so a lemma
// that passes one to real code has to require it.
const most_list_items = 1 << 48
