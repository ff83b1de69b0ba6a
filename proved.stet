// Rules about a caller's use of the package. This file is only here for its proofs.

import ./masonry { Card, Layout, Length, undoes_a_new_height }

// A new layout has a height of 0, so it takes 2^37 cards and changes to make one this tall.
const tallest = 1 << 62
const most_growth = 1 << 25

// However the cards are divided into batches, the layout is the same, down to the holes that it
// remembers for later cards.
pub fn batches_make_no_difference(start: Layout, batches: [List<Card>]) -> ProofOnly<Bool> {
  claim result

  var in_batches = copy start, all = List<Card>()
  for batch in batches {
    invariant identical(some(in_batches), start.after_each(all))

    in_batches.append(batch)
    all.extend(batch)
  }

  var at_once = copy start
  at_once.append(all)
  proof_only(identical(in_batches, at_once))
}

// Changing a card's height and then changing it back restores the layout, down to the holes that it
// remembers, so later cards land where they would have.
pub fn changing_back_restores(start: Layout, number: Int, height: Length) -> ProofOnly<Bool> {
  claim succeeds == (0 <= number < start.positions.size and not start.is_removed(number))
  claim if succeeds { result }

  var layout = copy start
  _ = layout.set_height(number, height)
  spec changed = layout
  _ = layout.set_height(number, start.positions[number].height)
  proof undoes_a_new_height(start, changed, layout, number, height)
  proof_only(identical(layout, start))
}

// The other claims are about calls that return, so these say that they do. Whatever the cards are,
// none is refused in a layout that's far enough from 2^63 pixels tall.
pub fn every_card_is_accepted(edit layout: Layout, batch: [Card]) {
  proved require layout.height() + batch.size * most_growth <= tallest
  claim never panics
  claim layout.height() <= (old layout).height() + batch.size * most_growth

  layout.append(batch)
}

// Nor does a change panic there, whatever number it names. A height of none is a removal.
pub fn no_change_panics(edit layout: Layout, number: Int, height: Length?) {
  proved require layout.height() + most_growth <= tallest
  claim never panics
  claim layout.height() <= (old layout).height() + most_growth

  _ = if height is some(h) { layout.set_height(number, h) } else { layout.remove(number) }
}
