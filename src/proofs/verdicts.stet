// Why the verdicts are exact, and what follows from that.
part of verdicts

proof fn verdict_is_exact(
  verdict: Verdict,
  found: [Candidate],
  weights: Weights,
  decisions: Decisions,
  sheet: Size,
  margin: Margin,
) {
  require any best: [Owner] { is_nearly_best(weights, decisions, best, 0) }
  require sheet < weights.rows.size, sheet < decisions.sheets.size, decisions.sheets[sheet] is :open
  require follows_from(verdict, found), found.all_distinct(candidate => candidate.owner)
  require every owner: Owner {
    includes(found, owner) == may_go_to(weights, decisions, margin, sheet, owner)
  }

  claim verdict.is_exact(weights, decisions, margin, sheet)

  prove every candidate in found {
    may_go_to(weights, decisions, margin, sheet, candidate.owner)
  }

  // Every rival picks one of the candidates, so if there's just one, they all agree.
  prove every rival: [Owner] {
    if is_nearly_best(weights, decisions, rival, margin) { includes(found, rival[sheet]) }
  }
}

spec fn is_exact_outcome(
  outcome: Outcome,
  weights: Weights,
  decisions: Decisions,
  margin: Margin,
) -> Bool {
  decisions.fits(weights.rows.size, weights.student_count)
    and outcome.is_exact(weights, decisions, margin)
    and every student in outcome.absent { student < weights.student_count }
}

proof fn exact_is_sound(outcome: Outcome, weights: Weights, decisions: Decisions, margin: Margin) {
  require is_exact_outcome(outcome, weights, decisions, margin)
  require any best: [Owner] { is_nearly_best(weights, decisions, best, 0) }
  claim every rival: [Owner] {
    if is_nearly_best(weights, decisions, rival, margin) { outcome.allows(rival) }
  } by {
    rival_is_allowed(outcome, weights, decisions, margin, rival)
  }

  claim outcome.is_consistent(weights.rows.size, weights.student_count)
  claim outcome.follows(decisions)
  claim every sheet, verdict in outcome.verdicts {
    if verdict is :matched(student) { weights.rows[sheet][student] > margin }
  }

  // The best assignment is one of the rivals, and is one to one and obedient.
  prove every best: [Owner] {
    if is_nearly_best(weights, decisions, best, 0) {
      outcome.is_consistent(weights.rows.size, weights.student_count)
        and outcome.follows(decisions)
        and every sheet, verdict in outcome.verdicts {
          if verdict is :matched(student) { weights.rows[sheet][student] > margin }
        }
    }
  } by {
    decisions_are_followed(outcome, weights, decisions, margin, best)

    // Giving the sheet to nobody is a rival too, and it's behind by just that sheet's points.
    prove every sheet, verdict in outcome.verdicts {
      if verdict is :matched(student) { weights.rows[sheet][student] > margin }
    } by {
      assignment.moving_changes_total(weights, best, sheet, none)
      prove not is_nearly_best(weights, decisions, best.with_item_at(sheet, none), margin)
    }
  }
}

proof fn rival_is_allowed(
  outcome: Outcome,
  weights: Weights,
  decisions: Decisions,
  margin: Margin,
  rival: [Owner],
) {
  require is_exact_outcome(outcome, weights, decisions, margin)
  require is_nearly_best(weights, decisions, rival, margin)
  claim outcome.allows(rival)

  prove every student in outcome.absent {
    every sheet, owner in rival { owner != student }
  } by {
    prove outcome.absent.has(student)
    prove not may_go_to(weights, decisions, margin, sheet, student)
  }
}

proof fn decisions_are_followed(
  outcome: Outcome,
  weights: Weights,
  decisions: Decisions,
  margin: Margin,
  best: [Owner],
) {
  require is_exact_outcome(outcome, weights, decisions, margin)
  require is_nearly_best(weights, decisions, best, margin), outcome.allows(best)
  claim outcome.follows(decisions)

  prove every sheet, verdict in outcome.verdicts {
    every student in 0..weights.student_count {
      if verdict.leaves_room_for(student) { decisions.permits(sheet, student) }
    }
  }
}
