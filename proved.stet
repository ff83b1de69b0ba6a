// The rule that compares several calls. This file is only here for its proof.

import ./masonry { Card, Layout }

// However the cards are divided into batches, the layout is the same, down to the holes that it
// remembers for later cards.
pub fn batches_make_no_difference(start: Layout, batches: [List<Card>]) -> ProofOnly<Bool> {
  claim result

  var in_batches = copy start, all = List<Card>()
  for batch in batches {
    invariant identical(some(in_batches), start.after_each(all))

    in_batches.append(batch)
    all.extend(batch)
  }

  var at_once = copy start
  at_once.append(all)
  proof_only(identical(in_batches, at_once))
}
