// Chooses which assemblies to swap. One corner may do the work of three bearings, but spares are
// few, and the same bearing may suit several assemblies, so the choices depend on each other.
//
// The search has up to three stages. It stops at the first that's sure of the best choice, and
// otherwise gives the best that any of them found.
// 1. `pack` solves it as a packing problem, which nearly always finishes.
// 2. If that's too large or too hard, `sweep_twice` goes through the candidates in order.
// 3. If that's cut short too, and some parts only need inspecting, `replacements_first` searches
//    again without those.
// Each stage ends with `using_leftovers`. search/tactics.stet says what else inspections change.

part search/leftovers, search/pack, search/sweep, search/tactics

import ./packing { Problem }
import ./simplex { Limit, Term }

// What it would take to make a part fit for the race.
pub type Need = nothing | inspection | replacement

// An assembly on a car that is, or holds, an unfit part. In a list, each comes just before
// the candidates that are inside it.
pub data Candidate {
  build: Size,             // Only a spare with the same number can replace it.
  inner_candidates: Size,  // How many of those there are, at any depth.
  part_count: Size,        // Itself, and all that's inside it.
  need: Need,              // That of the outermost part itself.
}

fn Candidate.is_unfit(self) -> Bool { @need is not :nothing }
fn Candidate.must_replace(self) -> Bool { @need is :replacement }

// Returns the position after its contents, if it's at `position` itself.
fn Candidate.end(self, position: Size) -> Size { position + 1 + @inner_candidates }

// Returns the candidate at this position, and those inside it.
fn subtree(candidates: [Candidate], position: Size) -> [Candidate] {
  candidates[position..candidates[position].end(position)]
}

// `is_best` is false if the search was cut short, so that a better choice may exist.
pub data Choice { positions: List<Size>, is_best: Bool }

// Each field matters more than all those after it. `unreplaced` counts the unresolved parts that an
// inspection wouldn't clear.
data Cost { unreplaced: Size = 0, unresolved: Size = 0, swaps: Size = 0, parts_replaced: Size = 0 }
Cost is Ordered

// Roughly how many numbers a sweep may handle. It takes about a tenth of a second.
const default_effort = 30_000_000

// The packing handles at least this many numbers in the time that a sweep takes for one.
const packing_speed = 4

// `spares` has how many usable spares there are of each build.
pub fn choose(candidates: [Candidate], spares: [Size], effort: Size = default_effort) -> Choice {
  tactics = tactics_for(candidates)
  packed = pack(candidates, spares, tactics, packing_speed * effort)
  if packed.is_best { return packed }
  found = better_of(candidates, sweep_twice(candidates, spares, tactics, effort), packed)
  if found.is_best or not tactics.searches_again { return found }
  better_of(candidates, found, replacements_first(candidates, spares, effort))
}

// Plans for just the parts that must be replaced, and gives the others what's left. So however many
// are due for inspection, they can't crowd those out of a search that's cut short.
// allow(may-not-terminate): it leaves no routine inspections, so `choose` doesn't call it again.
fn replacements_first(candidates: [Candidate], spares: [Size], effort: Size) -> Choice {
  positions = List
    .filled_by(candidates.size, at => Size(at))
    .filter(at => subtree(candidates, at).any(Candidate.must_replace))
  var urgent = List<Candidate>()
  for done, at in positions {
    candidate = candidates[at]
    urgent.push(Candidate {
      ..candidate,
      inner_candidates: positions[done + 1..].partition_point(inner => inner < candidate.end(at)),
      need: if candidate.must_replace() { :replacement } else { :nothing },
    })
  }

  chosen = choose(urgent, spares, effort).positions.map(at => positions[at])
  Choice { positions: chosen, is_best: false }.using_leftovers(candidates, spares)
}

// A tie goes to the first.
fn better_of(candidates: [Candidate], take first: Choice, take second: Choice) -> Choice {
  if second.cost(candidates) < first.cost(candidates) { second } else { first }
}

fn Choice.cost(self, candidates: [Candidate]) -> Cost {
  saved = @positions.flat_map(at => copy subtree(candidates, at))
  Cost {
    unreplaced: candidates.count(Candidate.must_replace) - saved.count(Candidate.must_replace),
    unresolved: candidates.count(Candidate.is_unfit) - saved.count(Candidate.is_unfit),
    swaps: @positions.size,
    parts_replaced: @positions.sum(at => candidates[at].part_count),
  }
}
