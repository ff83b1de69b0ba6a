// Rules about a caller's use of the package. This file is only here for its proofs.

import ./masonry { Card, Layout, Length, most_rows, undoes_a_new_height }

// README.md promises that no call panics within this many cards and changes.
const most_cards_and_changes = 1 << 37

// A new layout has a height of 0, so that many can't make it taller than this. It's 2^62, which
// leaves room in an Int for the sums that placing or sliding a card needs.
const tallest = most_cards_and_changes * most_rows

// However the cards are divided into batches, the layout is the same, down to the holes that it
// remembers for later cards.
pub fn batches_make_no_difference(start: Layout, batches: [List<Card>]) -> ProofOnly<Bool> {
  claim result

  var in_batches = copy start, all = List<Card>()
  for batch in batches {
    invariant identical(some(in_batches), start.after_each(all))

    in_batches.append(batch)
    all.extend(batch)
  }

  var at_once = copy start
  at_once.append(all)
  proof_only(identical(in_batches, at_once))
}

// Changing a card's height and then changing it back restores the layout, down to the holes that it
// remembers, so later cards land where they would have.
pub fn changing_back_restores(start: Layout, number: Int, height: Length) -> ProofOnly<Bool> {
  claim succeeds == (0 <= number < start.positions.size and not start.is_removed(number))
  claim if succeeds { result }

  var layout = copy start
  _ = layout.set_height(number, height)
  spec changed = layout
  _ = layout.set_height(number, start.positions[number].height)
  proof undoes_a_new_height(start, changed, layout, number, height)
  proof_only(identical(layout, start))
}

// The other claims are about calls that return, so these say that they do. Whatever the cards are,
// none is refused in a layout that's far enough from 2^63 pixels tall.
pub fn every_card_is_accepted(edit layout: Layout, batch: [Card]) {
  proved require layout.height() + batch.size * most_rows <= tallest
  claim never panics
  claim layout.height() <= (old layout).height() + batch.size * most_rows

  layout.append(batch)
}

// Nor does a change panic there, whatever number it names. A height of none is a removal.
pub fn no_change_panics(edit layout: Layout, number: Int, height: Length?) {
  proved require layout.height() + most_rows <= tallest
  claim never panics
  claim layout.height() <= (old layout).height() + most_rows

  _ = if height is some(h) { layout.set_height(number, h) } else { layout.remove(number) }
}
