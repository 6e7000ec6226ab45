// Decides what the stylist should do next: ask, postpone, test or apply.
import ./earlier { Finding }
import ./hair { Age, Hair, Kind, Span }
import ./instructions { Conflict, Doubt, Instructions, Minutes, Timing }
import ./interview { Question }
import ./limits
import ./schedule { Pace, Schedule, Window }
import ./sections { Section }

// A trial strand that came out well after `minutes`. It only vouches for that revision of the
// product, but a limit that was entered with it holds for every revision.
pub data Trial { span: Span, revision: Int, minutes: Minutes, limit_minutes: Minutes? }

pub data Facts {
  hair: Hair,
  target: Span,
  known_days: Age,
  instructions: Instructions,
  revision: Int,
  pace: Pace,
  trials: List<Trial>,
  failures: List<Span>,
  findings: List<Finding>,  // from this product's trials in earlier consultations
} where target.from_mm < target.to_mm <= hair.length_mm

pub type Reason = restricted(Conflict) | trial_failed(Span) | over_limit(Span, Window) | no_order

pub data TrialRequest { span: Span, doubt: Doubt, limit_minutes: Minutes }

pub type Advice =
  | ask(Question)
  | postpone(List<Reason>)
  | test(List<TrialRequest>)
  | apply(Schedule)

// The lists are empty while a question is open, since they would leave treatments out.
pub data Plan {
  sections: List<Section> = [],
  parts: List<Section> = [],  // the sections cut to the target, which are what's tested and timed
  allowed: List<Span> = [],   // where a target would break no restriction
  advice: Advice,
}

// Whether the timing is for something that might be on this stretch.
spec fn Facts.call_for(self, timing: Timing, span: Span) -> Bool {
  any mm in span.from_mm..span.to_mm {
    sections.might_have(@hair, timing.over, mm) or sections.might_have(@hair, :unknown, mm)
  }
}

// Whether `minutes` on this stretch is within every limit that was entered for it.
pub spec fn Facts.permit(self, span: Span, minutes: Int) -> Bool {
  minutes <= @instructions.limit_minutes
    and (every timing in @instructions.timings {
      if @call_for(timing, span) { minutes <= timing.limit_minutes }
    })
    and (every trial in @trials {
      if trial.span.overlaps(span) and trial.limit_minutes is some(limit) { minutes <= limit }
    })
    and every finding in @findings {
      if finding.span.overlaps(span) and finding.outcome is :limited(limit) { minutes <= limit }
    }
}

spec fn Trial.vouches_for(self, span: Span, revision: Int) -> Bool {
  @revision == revision and @span.from_mm <= span.from_mm and span.to_mm <= @span.to_mm
}

spec fn Facts.have_tested(self, span: Span) -> Bool {
  any trial in @trials { trial.vouches_for(span, @revision) }
}

// Whether `minutes` is long enough for this stretch: by its latest trial, or else by the shortest
// timing for it, or else as untreated hair.
pub spec fn Facts.are_satisfied_by(self, span: Span, minutes: Int) -> Bool {
  if @trials.last_where(trial => trial.vouches_for(span, @revision)) is some(latest) {
    minutes >= latest.minutes
  } else if any timing in @instructions.timings { @call_for(timing, span) } {
    any timing in @instructions.timings { @call_for(timing, span) and minutes >= timing.minutes }
  } else {
    minutes >= @instructions.minutes
  }
}

// Whether nobody can say what's on this millimeter, or how to time the product over it.
pub spec fn Facts.are_doubtful_at(self, mm: Int) -> Bool {
  any kind: Kind {
    sections.might_have(@hair, kind, mm) != sections.surely_has(@hair, kind, mm)
      or (sections.might_have(@hair, kind, mm) and @instructions.leave_open(kind))
  }
}

pub spec fn Facts.await_trial(self, span: Span) -> Bool {
  ((any mm in span.from_mm..span.to_mm { @are_doubtful_at(mm) })
      or any finding in @findings { finding.span.overlaps(span) })
    and not @have_tested(span)
}

// Whether `doubt` names a failure that might be on this stretch, or else a limit, if there is one.
spec fn Facts.are_recalled_by(self, span: Span, doubt: Doubt) -> Bool {
  has_failed = any it in @findings { it.span.overlaps(span) and it.outcome is :failed }
  has_limit = any it in @findings { it.span.overlaps(span) and it.outcome is :limited(_) }
  (doubt is :failed_before) == has_failed
    and (doubt is :limited_before) == (has_limit and not has_failed)
}

pub spec fn Facts.rule_out_product(self) -> Bool {
  not @instructions.allow(@hair, @target) or not @failures.is_empty()
}

// Whether the stylist can keep to the schedule, and it gives each part its minutes without
// leaving it processing for longer than a limit.
pub spec fn Facts.are_timed_by(self, parts: [Section], found: Schedule) -> Bool {
  found.starts.size == parts.size and found.is_at(@pace) and every i in 0..parts.size {
    @permit(parts[i].span, found.rinse_ends - found.starts[i])
      and @are_satisfied_by(
        parts[i].span,
        found.rinse_starts - found.starts[i] - @pace.apply_minutes,
      )
  }
}

pub fn decide(facts: Facts) -> Plan {
  // The other claims are about calls that return, which all of them do.
  claim never panics
  claim terminates

  // It asks until all older history has been cut away, and then it maps the hair.
  claim (result.advice is :ask(_)) == not facts.hair.has_outgrown(facts.known_days)
  claim if result.advice is :ask(_) {
    result.sections.is_empty() and result.allowed.is_empty()
  } else {
    sections.is_map_of(result.sections, facts.hair)
      and facts.known_days >= facts.hair.horizon()
      and sections.are_parts_of(result.parts, result.sections, facts.target)
      and result.allowed == facts.instructions.allowed_spans(facts.hair)
  }

  // A product that's restricted on the target, or that has failed a trial, goes on no hair at all.
  claim if result.advice is :test(_) | :apply(_) { not facts.rule_out_product() }

  // Once the questions are over, each failure is given as a reason.
  claim every span in facts.failures {
    result.advice is :ask(_)
      or (result.advice is :postpone(reasons) and reasons.has(:trial_failed(span)))
  }

  // A schedule leaves no doubtful part untested, and times each one rightly.
  claim if result.advice is :apply(found) {
    facts.are_timed_by(result.parts, found)
      and every part in result.parts { not facts.await_trial(part.span) }
  }

  // Trials are requested for just the parts that await one, and within their limits.
  claim if result.advice is :test(requests) {
    not requests.is_empty()
      and (every request in requests {
        facts.await_trial(request.span)
          and facts.permit(request.span, request.limit_minutes)
          and facts.are_recalled_by(request.span, request.doubt)
          and any part in result.parts { part.span == request.span }
      })
      and every part in result.parts {
        if facts.await_trial(part.span) {
          any it in requests { it.span == part.span }
        }
      }
  }

  // It postpones only if the product is ruled out, or if the trials are done and no schedule at all
  // would time every part rightly.
  claim if result.advice is :postpone(reasons) {
    not reasons.is_empty()
      and (facts.rule_out_product()
        or ((every part in result.parts { not facts.await_trial(part.span) })
          and every other: Schedule { not facts.are_timed_by(result.parts, other) }))
  }

  if interview.next_question(facts.hair, facts.known_days) is some(question) {
    return Plan { advice: :ask(question) }
  }

  mapped = sections.map(facts.hair)
  parts = sections.parts_in(facts.target, mapped)
  allowed = facts.instructions.allowed_spans(facts.hair)
  prove every part in parts { part.is_on(facts.hair) }
  Plan { sections: mapped, parts, allowed, advice: facts.advice_for(parts) }
}

fn Facts.advice_for(self, parts: [Section]) -> Advice {
  postpone = @objections()
  if not postpone.is_empty() { return :postpone(postpone) }

  requests = parts.filter_map(part => @trial_request(part))
  if not requests.is_empty() { return :test(requests) }

  windows = parts.map(part => @window(part))
  found =
    schedule.find(windows, @pace) else return :postpone(why_no_schedule(parts, windows, @pace))
  :apply(found)
}

// The reasons not to use the product at all, even on a trial strand.
fn Facts.objections(self) -> List<Reason> {
  claim result.is_empty() == not @rule_out_product()

  @instructions.conflicts(@hair, @target).map(conflict => Reason.restricted(conflict))
    + @failures.map(span => Reason.trial_failed(span))
}

// The latest trial that vouches for the whole part.
fn Facts.trial_of(self, part: Section) -> Trial? {
  claim result == @trials.last_where(trial => trial.vouches_for(part.span, @revision))

  @trials.last_where(trial => trial.revision == @revision and trial.span.covers(part.span))
}

fn Facts.trial_request(self, part: Section) -> TrialRequest? {
  claim if part.is_on(@hair) { (result is not none) == @await_trial(part.span) }
  claim if part.is_on(@hair) and result is some(request) {
    request.span == part.span
      and @permit(part.span, request.limit_minutes)
      and @are_recalled_by(part.span, request.doubt)
  }

  doubt = try (@earlier_doubt(part.span) else @instructions.doubt_about(part.contents))
  if @trial_of(part) is not none { return none }
  TrialRequest { span: part.span, doubt, limit_minutes: limits.on_part(self, part) }
}

fn Facts.earlier_doubt(self, span: Span) -> Doubt? {
  if @findings.any(it => it.span.overlaps(span) and it.outcome is :failed) {
    :failed_before
  } else if @findings.any(it => it.span.overlaps(span)) {
    :limited_before
  } else {
    none
  }
}

fn Facts.window(self, part: Section) -> Window {
  claim if part.is_on(@hair) {
    every minutes: Int {
      @permit(part.span, minutes) == (minutes <= result.limit_minutes)
    }
  }

  claim if part.is_on(@hair) {
    every minutes: Int {
      @are_satisfied_by(part.span, minutes) == (minutes >= result.minutes)
    }
  }

  Window {
    minutes: @trial_of(part)?.minutes else @instructions.minutes_over(part.contents.possible),
    limit_minutes: limits.on_part(self, part),
  }
}

fn why_no_schedule(parts: [Section], windows: [Window], pace: Pace) -> List<Reason> {
  var reasons = List<Reason>()
  for i, window in windows {
    if window.minutes > window.longest_wait(pace) {
      reasons.push(:over_limit(parts[i].span, window))
    }
  }

  if reasons.is_empty() { [:no_order] } else { reasons }
}
