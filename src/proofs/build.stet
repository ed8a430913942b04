part of build

spec fn Build.count(self, kind: Text) -> Int {
  (if @kind == kind { 1 } else { 0 }) + @inside.sum(inner => inner.count(kind))
}

proof fn counts_as_its_build(assembly: Assembly, build: Build, kind: Text) {
  require is_built_as(assembly, build)
  claim count_in(assembly, kind) == build.count(kind)

  pairs_count_alike(assembly, assembly.inside.size, build.inside, kind)
}

proof fn pairs_count_alike(assembly: Assembly, count: Int, builds: [Build], kind: Text) {
  require 0 <= count <= assembly.inside.size, pair_up(assembly, count, builds)
  claim assembly.inside[..count].sum(inner => count_in(inner, kind))
    == builds.sum(build => build.count(kind))

  if count > 0 {
    prove every at in 0..builds.size {
      if is_built_as(assembly.inside[count - 1], builds[at])
          and pair_up(assembly, count - 1, builds.without(at)) {
        assembly.inside[..count].sum(inner => count_in(inner, kind))
          == builds.sum(build => build.count(kind))
      }
    } by {
      counts_as_its_build(assembly.inside[count - 1], builds[at], kind)
      pairs_count_alike(assembly, count - 1, builds.without(at), kind)
    }
  }
}
