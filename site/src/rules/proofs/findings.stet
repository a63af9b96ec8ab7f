// A finding is made from the evidence, whose pieces are cut from the stretches. This carries what's
// known of the pieces over to the stretches themselves.
part of findings

spec fn is_from(evidence: Evidence, finding: Finding, sheet: Sheet) -> Bool {
  row = finding.row
  names_pieces = every trace in finding.traces {
    slips.are_from(evidence.pieces, trace.changes, row.line, evidence.rules)
      and tracing.names_time_off_once(trace.withheld, row.line, evidence.workdays)
  }

  adds_up = if salary.is_on(row.line, sheet) or tracing.is_just_hours(row, evidence) {
    every trace in finding.traces {
      tracing.accounts_for(trace, row) and tracing.has_true_leftover(trace, row, evidence.rate)
    }
  }

  names_all = if paid_nothing(row) and salary.is_on(row.line, sheet) {
    finding.traces.is_empty()
  } else if paid_nothing(row) {
    names_every_piece(finding, evidence)
      and finding.sure_time_off() == time_off.paid_on(row.line, evidence.workdays)
  }

  names_pieces and adds_up and names_all
}

spec fn names_every_piece(finding: Finding, evidence: Evidence) -> Bool {
  (line, named, rules) = (finding.row.line, finding.sure_changes(), evidence.rules)
  finding.is_pinned_down()
    and not finding.may_have_rivals
    and finding.traces.all(trace => trace.leftover == 0)
    and named.all(it => it.paid is none and it.due == line.share(it.stretch.terms.premiums, rules))
    and every minute: Int {
      named.count(change => change.stretch.span.has(minute))
        == evidence.pieces.count(piece => line.has_minute(minute, piece.stretch, rules))
    }
}

proof fn hold_of_work(found: [Finding], evidence: Evidence, sheet: Sheet, work: [Stretch]) {
  require sheet.is_compared_in(evidence.rows, work)
  require every minute: Int { work.count(stretch => stretch.span.has(minute)) <= 1 }
  require identical(evidence, Evidence.of(sheet, work, evidence.rows))
  require every finding in found { evidence.rows.has(finding.row) }
  require every finding in found { is_from(evidence, finding, sheet) }
  claim every finding in found { has_true_traces(finding, sheet, work) }
  claim every finding in found { names_all_if_empty(finding, sheet, work) }
  claim are_cut_alike(found)

  prove every row in evidence.rows {
    salary.is_on(row.line, sheet) or tracing.is_just_hours(row, evidence)
  }

  prove every stretch: Stretch {
    if is_named(stretch, found) {
      any piece in evidence.pieces { piece.stretch == stretch }
    }
  }
}
