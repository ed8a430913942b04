// There are two kinds of search, and this file has all that differs between them.
//
// If every unfit part must be replaced, each one that's saved counts the same. But if a routine
// inspection would clear some, the others have to be saved first, and that's a harder search. The
// tactics that help with it are kept from the first kind, where they would change which of several
// equally good plans the team has always been given.
part of search

// - `splits_largest` has the packing settle the largest assemblies first. With inspections it has
//   a goal more, and would otherwise be cut short several times as often.
// - `premium` is what a sweep adds to `unresolved_score` for a part that must be replaced.
//   Strictly, one of those outweighs any number of the others, but a score has to be finite to be
//   traded against the prices of spares. 200 is as much as 25 of the others.
// - `searches_again` follows a search that was cut short with `replacements_first`.
table Tactics       | splits_largest: Bool | premium: F64 | searches_again: Bool {
  replacements_only | false                | 0.0          | false
  with_inspections  | true                 | 200.0        | true
}

fn tactics_for(candidates: [Candidate]) -> Tactics {
  if candidates.any(each => each.need is :inspection) {
    :with_inspections
  } else {
    :replacements_only
  }
}

// The packing's first goals are to save the parts that must be replaced, and then all the unfit
// ones. Without inspections those are one goal. This isn't a column of Tactics, because they're
// also one if no spare could save any of the parts that an inspection would clear.
fn saving_goals(take must_replace: List<Term>, take unfit: List<Term>) -> List<List<Term>> {
  if must_replace == unfit { [unfit] } else { [must_replace, unfit] }
}
