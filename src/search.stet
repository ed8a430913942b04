// Chooses which assemblies to swap. One corner may do the work of three bearings, but spares are
// few, and the same bearing may suit several assemblies, so the choices depend on each other.
//
// It's solved as a packing problem, which nearly always finishes. If that's too large or too hard,
// a sweep looks for a better answer than the one that it had reached.

part search/leftovers, search/pack, search/sweep

import ./packing { Problem }
import ./simplex { Limit, Term }

// An assembly on a car that is, or holds, a part that won't last. In a list, each comes just before
// the candidates that are inside it.
pub data Candidate {
  build: Size,             // Only a spare with the same number can replace it.
  inner_candidates: Size,  // How many of those there are, at any depth.
  part_count: Size,        // Itself, and all that's inside it.
  expires: Bool,           // Whether the outermost part itself won't last.
}

// Returns the position after its contents, if it's at `position` itself.
fn Candidate.end(self, position: Size) -> Size { position + 1 + @inner_candidates }

// Returns the candidate at this position, and those inside it.
fn with_contents(candidates: [Candidate], position: Size) -> [Candidate] {
  candidates[position..candidates[position].end(position)]
}

// `is_best` is false if the search was cut short, so that a better choice may exist.
pub data Choice { positions: List<Size>, is_best: Bool }

// The first field matters most: a plan may use any number of swaps to save one more part.
data Cost { unresolved: Size = 0, swaps: Size = 0, parts_replaced: Size = 0 }
Cost is Ordered

// Roughly how many numbers a sweep may handle. It takes about a tenth of a second.
const default_effort = 30_000_000

// The packing handles at least this many numbers in the time that a sweep takes for one.
const packing_speed = 4

// `spares` has how many usable spares there are of each build.
pub fn choose(candidates: [Candidate], spares: [Size], effort: Size = default_effort) -> Choice {
  packed = pack(candidates, spares, packing_speed * effort)
  if packed.is_best { return packed }
  better_of(candidates, sweep_twice(candidates, spares, effort), packed)
}

// A tie goes to the first.
fn better_of(candidates: [Candidate], take first: Choice, take second: Choice) -> Choice {
  if second.cost(candidates) < first.cost(candidates) { second } else { first }
}

fn Choice.cost(self, candidates: [Candidate]) -> Cost {
  saved = @positions.sum(at => with_contents(candidates, at).count(each => each.expires))
  Cost {
    unresolved: candidates.count(each => each.expires) - saved,
    swaps: @positions.size,
    parts_replaced: @positions.sum(at => candidates[at].part_count),
  }
}
