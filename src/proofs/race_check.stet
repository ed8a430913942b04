part of race_check

proof fn depicts_within(
  workshop: Workshop,
  assemblies: [Assembly],
  serials: [Text],
  wanted: Assembly,
) {
  require every each in assemblies { workshop.depicts(each) }
  require is_within(assemblies, serials, wanted)
  claim workshop.depicts(wanted) and any each in assemblies { each.includes(wanted.part) }
  decreases serials.size

  if not serials.is_empty() {
    prove every outer in assemblies {
      if is_within(outer.inside, serials[1..], wanted) {
        workshop.depicts(wanted) and outer.includes(wanted.part)
      }
    } by {
      depicts_within(workshop, outer.inside, serials[1..], wanted)
    }
  }
}
