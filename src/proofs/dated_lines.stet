// Carries what's proved of stretches, whose days are numbers, to an invoice's dated lines.
part of invoice

spec fn Line.is_for(self, stretch: Stretch, month: Month) -> Bool {
  month.offset(@first_day) == stretch.from
    and month.offset(@last_day) + 1 == stretch.to
    and @terms == stretch.terms
    and @cents == (if @kind is :credit { -stretch.cents } else { stretch.cents })
}

spec fn are_for(lines: [Line], kind: Kind, stretches: [Stretch], month: Month) -> Bool {
  lines.size == stretches.size
    and every at, line in lines { line.kind == kind and line.is_for(stretches[at], month) }
}

proof fn lines_match_stretches(lines: [Line], kind: Kind, stretches: [Stretch], month: Month) {
  require are_for(lines, kind, stretches, month)
  claim every day: Date {
    covering(lines, kind, day) == stretches.count(stretch => stretch.covers(month.offset(day)))
  }

  claim cents_of(lines, kind) == lines.sum(line => line.cents)
  claim cents_of(lines, kind)
    == (if kind is :credit { -1 } else { 1 }) * stretches.sum(stretch => stretch.cents)

  if lines.size > 0 {
    lines_match_stretches(lines[..lines.size - 1], kind, stretches[..lines.size - 1], month)
  }
}

proof fn lines_are_cut_as_stretches(lines: [Line], kind: Kind, stretches: [Stretch], month: Month) {
  require are_for(lines, kind, stretches, month)
  require every a in stretches {
    every b in stretches {
      if a.to == b.from { not a.terms.is_like(b.terms) }
    }
  }

  claim is_cut_at_changes(lines, kind)
}

proof fn only_changed_days_are_credited(lines: [Line], billed: [Line], day: Date, used: Terms) {
  require settles(lines, billed, day, used)
  claim every line in lines {
    if line.kind is :credit and line.covers(day) { not line.terms.is_like(used) }
  }
}

proof fn lines_settle_as_stretches(
  previous: [Line],
  credits: [Line],
  corrections: [Line],
  billed: [Stretch],
  settled: Settlement,
  month: Month,
  day: Date,
  used: Terms,
) {
  spec advances = previous.filter(line => line.kind is :advance)

  require are_for(advances, :advance, billed, month)
  require are_for(credits, :credit, settled.credits, month)
  require are_for(corrections, :correction, settled.corrections, month)
  require settled.settles(billed, month.offset(day), used)

  claim settles(credits + corrections, previous, day, used)

  lines_match_stretches(advances, :advance, billed, month)
  lines_match_stretches(credits, :credit, settled.credits, month)
  lines_match_stretches(corrections, :correction, settled.corrections, month)
  prove covering(corrections, :credit, day) == 0 and covering(credits, :correction, day) == 0
  if billed.first_where(stretch => stretch.covers(month.offset(day))) is some(was) {
    prove has_terms(advances, :advance, day, was.terms)
    prove has_terms(credits, :credit, day, was.terms)
    prove has_like_terms(corrections, :correction, day, used)
    prove covering(previous, :advance, day) == 1
    prove has_terms(previous, :advance, day, was.terms)
    prove has_like_terms(previous, :advance, day, used) == was.terms.is_like(used)
  }
}
