// A search that's cut short may have kept a spare back for an assembly that then didn't use it.
part of search

type Fate = kept | swapped | inside_a_swap

// Adds swaps until no spare that's left would save a part, or do the work of several swaps.
fn Choice.using_leftovers(self, candidates: [Candidate], spares: [Size]) -> Choice {
  var fates = List.filled(candidates.size, Fate.kept), left = copy spares
  for position in @positions { make_swap(candidates, position, edit fates, edit left) }

  // A swap frees the spares of those inside it, which may help elsewhere. Pieces come before their
  // assembly, so that it's kept if one of them would do.
  loop {
    before = copy fates
    for position, candidate in reverse candidates {
      if left[candidate.build] > 0 and would_help(candidates, position, fates) {
        make_swap(candidates, position, edit fates, edit left)
      }
    }

    if fates == before { break }
  }

  positions = List.filled_by(fates.size, at => Size(at)).filter(at => fates[at] is :swapped)
  Choice { positions, is_best: @is_best }
}

fn would_help(candidates: [Candidate], position: Size, fates: [Fate]) -> Bool {
  end = candidates[position].end(position)
  for at in position..end {
    if fates[at] is :kept and candidates[at].is_unfit() { return true }
  }

  fates[position..end].count(fate => fate is :swapped) > 1
}

fn make_swap(candidates: [Candidate], position: Size, edit fates: [Fate], edit left: [Size]) {
  for inner in position + 1..candidates[position].end(position) {
    if fates[inner] is :swapped { left[candidates[inner].build] += 1 }
    fates[inner] = :inside_a_swap
  }

  fates[position] = :swapped
  left[candidates[position].build] -= 1
}
