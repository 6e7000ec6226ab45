// What's wrong with running timers, going by what's on record now.
import ./client { Consultation }
import ./deadline
import ./plan { Facts }
import ./timers { Application }

// Warnings are given in this order.
pub type Reason = trial_failed | restricted | limits_unknown | over_limit

pub data Warning { reason: Reason, text: Text, rinse_ends_by: Moment? = none }

// `facts` is none if the limits and the restrictions can't be checked.
spec fn Reason.applies(self, application: Application, visit: Consultation, facts: Facts?) -> Bool {
  match self {
    :trial_failed => any report in visit.reports { report is :failed(_) }
    :restricted => facts is some(known) and not known.instructions.allow(known.hair, known.target)
    :limits_unknown => facts is none
    :over_limit => facts is some(known)
      and application.order.steps.last() is some(rinse)
      and not deadline.is_in_time(application.order, known, rinse.end_minute)
  }
}

// Whether there's a warning for just the reasons that apply, in order, and one about a limit has
// the last moment at which the rinse could end within them all.
pub spec fn are_due(
  given: [Warning],
  application: Application,
  visit: Consultation,
  facts: Facts?,
) -> Bool {
  opaque
  (every reason: Reason {
    reason.applies(application, visit, facts) == any it in given { it.reason == reason }
  })
    and (every i in 1..given.size { Int(given[i - 1].reason) < Int(given[i].reason) })
    and every it in given {
      if it.reason is :over_limit and facts is some(known) {
        it.rinse_ends_by
          == application.started + 60s * deadline.latest_end(application.order, known)
      } else {
        it.rinse_ends_by is none
      }
    }
}

// `spare_minutes` is how far the record lets the rinse be put off, which is 0 if there's a warning.
pub data Review { warnings: List<Warning>, spare_minutes: Int }

pub fn review(application: Application, visit: Consultation, facts: Facts?) -> Review {
  claim are_due(result.warnings, application, visit, facts)

  var given = List<Warning>()
  if visit.reports.any(report => report is :failed(_)) {
    given.push(Warning { reason: :trial_failed, text: "A trial strand has failed. Rinse now." })
  }

  known = facts else {
    given.push(Warning {
      reason: :limits_unknown,
      text: "The restrictions and limits can't be checked, so rinse no later than the timer says.",
    })

    return Review { warnings: given, spare_minutes: 0 }
  }

  if not known.instructions.conflicts(known.hair, known.target).is_empty() {
    given.push(Warning {
      reason: :restricted,
      text: "A restriction now rules the product out on this hair. Rinse now.",
    })
  }

  latest = deadline.latest_end(application.order, known)
  if application.rinse().end_minute > latest {
    given.push(Warning {
      reason: :over_limit,
      text: "The rinse is timed to end past a limit. Finish it by minute {latest} of the timers, or rinse now if it's too late for that.",
      rinse_ends_by: application.at(latest),
    })
  }

  spare_minutes = if given.is_empty() { latest - application.rinse().end_minute } else { 0 }
  Review { warnings: given, spare_minutes }
}
