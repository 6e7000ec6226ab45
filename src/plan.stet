// Decides what the stylist should do next: ask, postpone, test or apply.
import ./hair { Age, Hair, Span }
import ./instructions { Conflict, Doubt, Instructions, Minutes }
import ./interview { Question }
import ./schedule { Pace, Schedule, Window }
import ./sections { Section }

// A trial strand that came out well after `minutes`. It only vouches for that revision of the
// product, but a limit that was entered with it holds for the rest of the consultation.
pub data Trial { span: Span, revision: Int, minutes: Minutes, limit_minutes: Minutes? }

pub data Facts {
  hair: Hair,
  known_days: Age,
  instructions: Instructions,
  revision: Int,
  pace: Pace,
  trials: List<Trial>,
  failed_trial: Span?,
}

pub type Reason = restricted(Conflict) | trial_failed(Span) | over_limit(Span, Window) | no_order

pub data TrialRequest { span: Span, doubt: Doubt, limit_minutes: Minutes }

pub type Advice =
  | ask(Question)
  | postpone(List<Reason>)
  | test(List<TrialRequest>)
  | apply(Schedule)

// There are no sections while a question is open, since they would leave treatments out.
pub data Plan { sections: List<Section> = [], advice: Advice }

// Whether `minutes` on this stretch is within every limit that was entered for it.
spec fn Facts.permit(self, span: Span, minutes: Int) -> Bool {
  minutes <= @instructions.limit_minutes
    and (every treatment in @hair.treatments {
      every timing in @instructions.timings {
        if @hair.possible_span(treatment).overlaps(span)
            and (treatment.kind == timing.over or treatment.kind is :unknown) {
          minutes <= timing.limit_minutes
        }
      }
    })
    and every trial in @trials {
      if trial.span.overlaps(span) and trial.limit_minutes is some(limit) { minutes <= limit }
    }
}

spec fn Facts.have_tested(self, span: Span) -> Bool {
  any trial in @trials {
    trial.revision == @revision
      and trial.span.from_mm <= span.from_mm
      and span.to_mm <= trial.span.to_mm
  }
}

pub fn decide(facts: Facts) -> Plan {
  claim result.sections.is_empty() or sections.tiles(result.sections, facts.hair.length_mm)

  // A schedule is for the whole length, and for hair whose history is complete and permits it.
  claim if result.advice is :apply(_) {
    sections.tiles(result.sections, facts.hair.length_mm)
      and facts.known_days >= facts.hair.horizon()
      and facts.instructions.allow(facts.hair)
      and facts.failed_trial is none
  }

  // No section is left processing for longer than a limit.
  claim if result.advice is :apply(found) {
    found.starts.size == result.sections.size and every i in 0..result.sections.size {
      facts.permit(result.sections[i].span, found.rinse_ends - found.starts[i])
    }
  }

  // No doubtful section is left untested.
  claim if result.advice is :apply(_) {
    every section in result.sections {
      if section.contents.possible != section.contents.certain
          or section.contents.possible.has(:unknown) {
        facts.have_tested(section.span)
      }
    }
  }

  if interview.next_question(facts.hair, facts.known_days) is some(question) {
    return Plan { advice: :ask(question) }
  }

  mapped = sections.map(facts.hair)
  postpone = facts.objections()
  if not postpone.is_empty() {
    return Plan { sections: mapped, advice: :postpone(postpone) }
  }

  requests = mapped.filter_map(section => facts.trial_request(section))
  if not requests.is_empty() { return Plan { sections: mapped, advice: :test(requests) } }

  windows = mapped.map(section => facts.window(section))
  found = schedule.find(windows, facts.pace) else return Plan {
    sections: mapped,
    advice: :postpone(why_no_schedule(mapped, windows, facts.pace)),
  }

  Plan { sections: mapped, advice: :apply(found) }
}

// The reasons not to use the product at all, even on a trial strand.
fn Facts.objections(self) -> List<Reason> {
  claim result.is_empty() == (@instructions.allow(@hair) and @failed_trial is none)

  var reasons = @instructions.conflicts(@hair).map(conflict => Reason.restricted(conflict))
  if @failed_trial is some(span) { reasons.push(:trial_failed(span)) }
  reasons
}

// The latest trial that vouches for the whole section.
fn Facts.trial_of(self, section: Section) -> Trial? {
  claim (result is not none) == @have_tested(section.span)

  @trials.last_where(trial => trial.revision == @revision and trial.span.covers(section.span))
}

fn Facts.trial_request(self, section: Section) -> TrialRequest? {
  doubt = try @instructions.doubt_about(section.contents)
  if @trial_of(section) is not none { return none }
  TrialRequest { span: section.span, doubt, limit_minutes: @limit_for(section) }
}

fn Facts.limit_for(self, section: Section) -> Minutes {
  claim result <= @instructions.limit_for(section.contents)
  claim every trial in @trials {
    if trial.span.overlaps(section.span) and trial.limit_minutes is some(limit) { result <= limit }
  }

  var lowest = @instructions.limit_for(section.contents)
  for trial in @trials {
    if trial.span.overlaps(section.span) and trial.limit_minutes is some(limit) {
      lowest = min(lowest, limit)
    }
  }

  lowest
}

fn Facts.window(self, section: Section) -> Window {
  Window {
    minutes: @trial_of(section)?.minutes else @instructions.minutes_for(section.contents),
    limit_minutes: @limit_for(section),
  }
}

fn why_no_schedule(mapped: [Section], windows: [Window], pace: Pace) -> List<Reason> {
  var reasons = List<Reason>()
  for i, window in windows {
    if window.minutes > window.longest_wait(pace) {
      reasons.push(:over_limit(mapped[i].span, window))
    }
  }

  if reasons.is_empty() { [:no_order] } else { reasons }
}
