// What a spare has to be, to take the place of an assembly. Its kind alone isn't enough: a bare hub
// holds nothing that expires, but leaves the car no bearing.

part proofs/build

import ./assembly { Assembly }

// The kinds in an assembly, and how they're nested.
pub data Build { kind: Text, inside: List<Build> }
pub Build is Ordered

// Whether it's of that kind, and its pieces are built as those of the build are, in some order.
pub spec fn is_built_as(assembly: Assembly, build: Build) -> Bool {
  assembly.part.kind == build.kind and pair_up(assembly, assembly.inside.size, build.inside)
}

// Whether each of its first `count` pieces has one of the builds to itself, with none left over.
spec fn pair_up(assembly: Assembly, count: Int, builds: [Build]) -> Bool {
  if count <= 0 or count > assembly.inside.size { return builds.is_empty() }
  any at in 0..builds.size {
    is_built_as(assembly.inside[count - 1], builds[at])
      and pair_up(assembly, count - 1, builds.without(at))
  }
}

pub spec fn are_alike(one: Assembly, other: Assembly) -> Bool {
  any build: Build { is_built_as(one, build) and is_built_as(other, build) }
}

// The pieces are sorted, so that the order in which they were fitted makes no difference.
pub fn build_of(assembly: Assembly) -> Build {
  claim is_built_as(assembly, result)

  var inside = List<Build>()
  for inner in assembly.inside {
    build = build_of(inner)
    at = inside.partition_point(earlier => earlier <= build)
    inside.insert(at, build)
  }

  Build { kind: assembly.part.kind, inside }
}

spec fn count_in(assembly: Assembly, kind: Text) -> Int {
  (if assembly.part.kind == kind { 1 } else { 0 })
    + assembly.inside.sum(inner => count_in(inner, kind))
}

// The harm that `are_alike` has to rule out: a swap that leaves a car short of some kind of part.
pub proof fn nothing_is_missing(outgoing: Assembly, spare: Assembly, kind: Text) {
  require are_alike(outgoing, spare)
  claim count_in(spare, kind) == count_in(outgoing, kind)

  prove every build: Build {
    if is_built_as(outgoing, build) and is_built_as(spare, build) {
      count_in(spare, kind) == count_in(outgoing, kind)
    }
  } by {
    counts_as_its_build(outgoing, build, kind)
    counts_as_its_build(spare, build, kind)  // So both have the count of the one build.
  }
}
