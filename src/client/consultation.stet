// One visit, as it's saved, and what can be worked out from it.
part of client

// The hair keeps growing, so a measurement is only good for so long.
const consultation_lasts = 24h

// How a trial strand came out.
pub type Report = passed(Trial) | failed(Span)

// One visit.
pub type Consultation {
  pub began: Moment,
  pub product_id: Text,
  pub length_mm: Length,
  pub growth: Growth,
  pub pace: Pace,
  // The history is complete for the ages below this. Only `Client.answer` may raise it.
  pub readonly known_days: Age = 0,
  pub reports: List<Report> = [],  // Oldest first. A span that fails again isn't repeated.
  pub application: Application? = none,
  pub chosen_target: Span? = none,  // None is the whole length.
} where chosen_target is not some(span) or span.from_mm < span.to_mm <= length_mm

pub fn Consultation.new(
  began: Moment,
  take product_id: Text,
  length_mm: Length,
  growth: Growth,
  pace: Pace,
) -> Consultation {
  Consultation { began, product_id, length_mm, growth, pace }
}

// The day from which this consultation counts every age.
pub fn Consultation.today(self) -> Date { time.date(@began) }

pub fn Consultation.has_expired(self, now: Moment) -> Bool { now - @began >= consultation_lasts }

// The day on which something is told in it. The clock may have been set back since it began.
fn Consultation.day_of(self, now: Moment) -> Date { time.date(max(now, @began)) }

// Where the product goes.
pub fn Consultation.target(self) -> Span {
  @chosen_target else Span { from_mm: 0, to_mm: @length_mm }
}

pub fn Consultation.aim_at(edit self, target: Span) {
  claim succeeds == (target.from_mm < target.to_mm <= @length_mm)
  claim if succeeds { self == Consultation { ..old self, chosen_target: target } }

  @check_span(target)
  @chosen_target = target
}

fn Consultation.check_span(self, span: Span) {
  if span.is_empty() or span.to_mm > @length_mm { fail refusals.bad_span(@length_mm) }
}

pub fn Consultation.hair(self, entries: [Entry]) -> Hair {
  history.hair_on(@today(), @length_mm, @growth, entries)
}

fn Consultation.passes(self) -> List<Trial> {
  claim every trial: Trial { result.has(trial) == @reports.has(:passed(trial)) }

  @reports.filter_map(report => if report is :passed(trial) { trial } else { none })
}

fn Consultation.failures(self) -> List<Span> {
  claim every span: Span { result.has(span) == @reports.has(:failed(span)) }

  @reports.filter_map(report => if report is :failed(span) { span } else { none })
}

// Its failures and its limits, which will outlast it.
pub fn Consultation.findings(self) -> List<Finding> {
  // `State.rules` rests on this, so it says that none is left out or made up.
  claim every finding: Finding {
    result.has(finding) == any report in @reports {
      match report {
        :passed(trial) => trial.span == finding.span
          and finding.outcome is :limited(limit)
          and trial.limit_minutes == limit
        :failed(span) => span == finding.span and finding.outcome is :failed
      }
    }
  }

  @reports.filter_map(report => match report {
    :passed(trial) => Finding { span: trial.span, outcome: :limited(try trial.limit_minutes) }
    :failed(span) => Finding { span, outcome: :failed }
  })
}

pub fn Consultation.facts(
  self,
  entries: [Entry],
  earlier_trials: [EarlierTrial],
  used: Product,
) -> Facts {
  // Other claims rest on this, so it says that nothing on record is left out or swapped.
  claim result.hair == history.hair_on(time.date(@began), @length_mm, @growth, entries)
  claim result.known_days == @known_days and result.pace == @pace
  claim result.target == (@chosen_target else Span { from_mm: 0, to_mm: @length_mm })
  claim result.instructions == used.instructions and result.revision == used.revision
  claim result.trials == @passes() and result.failures == @failures()
  claim result.findings
    == earlier.findings(earlier_trials, @product_id, result.hair, time.date(@began))

  hair_today = @hair(entries)
  Facts {
    findings: earlier.findings(earlier_trials, @product_id, hair_today, @today()),
    hair: hair_today,
    target: @target(),
    known_days: @known_days,
    instructions: used.instructions,
    revision: used.revision,
    pace: @pace,
    trials: @passes(),
    failures: @failures(),
  }
}
