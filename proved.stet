// Rules about a caller's use of the package. This file is only here for its proofs.

import ./masonry { Card, Layout }

// However the cards are divided into batches, the layout is the same, down to the holes that it
// remembers for later cards.
pub fn batches_make_no_difference(start: Layout, batches: [List<Card>]) -> ProofOnly<Bool> {
  claim result

  var in_batches = copy start, all = List<Card>()
  for batch in batches {
    invariant identical(some(in_batches), start.after_each(all))

    in_batches.append(batch)
    all.extend(batch)
  }

  var at_once = copy start
  at_once.append(all)
  proof_only(identical(in_batches, at_once))
}

// The other claims are about calls that return, so this says that they do. Whatever the layout and
// the cards are, none is refused in a feed of up to 2^37.
pub fn every_card_is_accepted(edit layout: Layout, batch: [Card]) {
  require layout.positions.size + batch.size <= 1 << 37
  claim never panics

  layout.append(batch)
}
