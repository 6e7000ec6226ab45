// Beginning a consultation, changing its pace or its target, and dropping it.
part of client

// Replaces the last consultation. The history stays. `id` is for the earlier trials that it leaves.
pub fn Client.begin(edit self, take new: Consultation, id: Str) {
  claim if succeeds { @consultation == old new and @history == old @history }
  claim if succeeds { @is_possible() }
  claim if succeeds { @keeps_trials_of(old self) }
  claim if succeeds and changes.is_fresh(old new, (old new).began) {
    every used: Product? { changes.is_sound(old self, self, used, (old new).began) }
  }

  claim succeeds
    == (not (old self).has_running_timers((old new).began)
      and (old new).fits(@history)
      and old @earlier_trials.size + (old @consultation?.findings().size else 0)
        <= max_earlier_trials)

  if @is_timing(new.began) { fail refusals.timers_running() }

  check_haircuts(new.hair(@history))
  if @earlier_trials.size + (@consultation?.findings().size else 0) > max_earlier_trials {
    fail refusals.too_many_earlier_trials()
  }

  @keep_trials(id)
  @consultation = new
}

pub fn Client.set_pace(edit self, pace: Pace, now: Moment) {
  claim if succeeds {
    old @consultation is some(was) and @consultation == Consultation { ..was, pace }
  }

  claim succeeds == (old self).is_open(now)
  claim if succeeds {
    every used: Product? { changes.is_sound(old self, self, used, now) }
  }

  @consultation = Consultation { ..@open(now), pace }
}

pub fn Client.set_target(edit self, target: Span, now: Moment) {
  // The answers, the trials and the history all stay.
  claim if succeeds {
    old @consultation is some(was)
      and self == Client { ..old self, consultation: @consultation }
      and @consultation is some(current)
      and current.chosen_target == target
      and was == Consultation { ..current, chosen_target: was.chosen_target }
  }

  claim succeeds == (old self).is_open_for(target, now)
  claim if succeeds {
    every used: Product? { changes.is_sound(old self, self, used, now) }
  }

  @current().check_span(target)  // A bad one gets 400, even if it's too late for a good one.
  var current = @open(now)
  current.aim_at(target)
  @consultation = current
}

// Drops the consultation, even if its timers are running. The history stays. `id` is for the
// earlier trials that it leaves.
pub fn Client.abandon(edit self, id: Str) {
  claim succeeds == (old @consultation is not none)
  claim if succeeds { @consultation is none }
  claim if succeeds {
    every used: Product?, now: Moment { changes.is_sound(old self, self, used, now) }
  }

  _ = @current()
  @keep_trials(id)
  @consultation = none
}

// Whether it has the earlier trials that `was` had, and those that any consultation of theirs
// leaves.
spec fn Client.keeps_trials_of(self, was: Client) -> Bool {
  match was.consultation {
    some(ended) => changes.adds_findings(was.earlier_trials, @earlier_trials, ended)
    none => @earlier_trials == was.earlier_trials
  }
}

// Makes earlier trials of the failures and the limits in a consultation that's about to go.
fn Client.keep_trials(edit self, id: Str) {
  claim @keeps_trials_of(old self)

  ending = @consultation else return
  findings = ending.findings()
  @earlier_trials += List.filled_by(findings.size, i => EarlierTrial {
    id: "{id}-{i}",
    product_id: ending.product_id,
    date: ending.today(),
    span: findings[i].span,
    outcome: findings[i].outcome,
  })
}
