// The terms and lemmas that prove the claims of src/plan.stet.
part of plan

proof fn giving_way_changes_no_rule(
  planned: Schedule,
  sources: [Source],
  applicants: [Applicant],
  yielding: [Applicant],
  reaches: [List<Size>],
) {
  require yielding.size == applicants.size and planned.keeps_rules(sources, yielding, reaches)
  require every at, each in yielding {
    each == Applicant { ..applicants[at], gives_way: each.gives_way }
  }

  claim planned.keeps_rules(sources, applicants, reaches)

  prove sites_of(yielding) == sites_of(applicants)
}
