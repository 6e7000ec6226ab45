// Reporting how a trial strand came out, and removing an earlier trial.
part of client

pub fn Client.pass_trial(edit self, take trial: Trial, now: Moment) {
  claim if succeeds {
    old @consultation is some(was)
      and @consultation is some(current)
      and current.reports == was.reports + [:passed(old trial)]
      and current == Consultation { ..was, reports: current.reports }
  }

  claim if (old self).is_open_for((old trial).span, now)
      and old @consultation is some(was)
      and was.passes().size < max_trials {
    succeeds
  }

  claim if succeeds {
    every used: Product? { changes.is_sound(old self, self, used, now) }
  }

  var current = @open(now)
  current.check_span(trial.span)
  if current.passes().size >= max_trials { fail refusals.too_many_trials() }

  current.reports.push(:passed(trial))
  @consultation = current
}

// A failure can still be reported while the product is on the hair.
spec fn Client.takes_failure(self, span: Span, now: Moment) -> Bool {
  (@is_open(now) or @has_running_timers(now))
    and @consultation is some(current)
    and span.from_mm < span.to_mm <= current.length_mm
}

// Nothing undoes this in the same consultation, and in later ones it calls for a new trial.
pub fn Client.fail_trial(edit self, span: Span, now: Moment) {
  claim if succeeds {
    old @consultation is some(was)
      and @consultation is some(current)
      and current.reports
        == if was.reports.has(:failed(span)) { was.reports } else { was.reports + [:failed(span)] }
      and current == Consultation { ..was, reports: current.reports }
  }

  claim if succeeds { (old self).takes_failure(span, now) }
  claim if (old self).takes_failure(span, now)
      and old @consultation is some(was)
      and was.failures().size < max_failures {
    succeeds
  }

  // Even if the quota refuses the report, all of that hair is on record as having failed.
  claim if (old self).takes_failure(span, now) {
    @consultation is some(current) and every mm in span.from_mm..span.to_mm {
      any failed in current.failures() { failed.includes(mm) }
    }
  }

  claim if succeeds {
    every used: Product? { changes.is_sound(old self, self, used, now) }
  }

  var current = @ongoing(now)
  current.check_span(span)
  failures = current.failures()
  if failures.has(span) { return }
  if failures.size >= max_failures and span.is_within(failures) {
    fail refusals.too_many_failures()
  }

  current.reports.push(:failed(span))
  @consultation = current
}

pub fn Client.remove_earlier_trial(edit self, trial_id: Str) {
  claim succeeds == any trial in old @earlier_trials { trial.id == trial_id }

  // It removes that trial, and leaves the others, the answers and the timers as they are.
  claim if succeeds {
    any i, trial in old @earlier_trials {
      trial.id == trial_id
        and @earlier_trials == (old @earlier_trials)[..i] + (old @earlier_trials)[i + 1..]
    }
  }

  claim self == Client { ..old self, earlier_trials: @earlier_trials }
  claim if succeeds {
    every used: Product?, now: Moment { changes.is_sound(old self, self, used, now) }
  }

  _ = @earlier_trials.remove(error.found(@earlier_trials.find_where(trial => trial.id == trial_id)))
}
