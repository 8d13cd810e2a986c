import ./samples { genes_with, lucky, seed_with, pair_for }
import ./harvest

// The proofs would allow a reason that never made any difference, and this rules that out.
test "each reason really does keep one seed and lose another that differs only in its trait" {
  reason = each(Reason.all)
  (habits, kept, lost) = pair_for(reason)
  expect kept.luck == lost.luck
  expect Trait.all.filter(trait => kept.genes.score(trait) != lost.genes.score(trait))
    == [reason.trait]
  expect (kept.genes.score(reason.trait) > lost.genes.score(reason.trait)) == reason.is_rise
  expect harvest.handle([kept, lost], habits).map(outcome => outcome.end)
    == [:sprouted, reason.loss]
}
