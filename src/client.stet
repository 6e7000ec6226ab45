// A client's record, and when its consultation can be changed. The edits are in client/. That's
// all one module, so that handlers can't raise `Consultation.known_days`.
//
// Every edit ends its claims with `changes.is_sound`, and a new one has to as well. `State.rules`
// asks that of each client that's saved, but a route's proof gets lost if it has to work it out
// from the edit's code. So each edit proves it once, and the routes rest on that. An edit that
// doesn't read the product or the time claims it for every product, or every time.
part client/consultation, client/upgrade
part client/visits, client/answers, client/trials, client/processing, client/older_timers

import error
import time { Date }
import server/store
import ./changes
import ./deadline
import ./earlier { EarlierTrial, Finding }
import ./hair { Age, Growth, Hair, Length, max_length_mm, Span }
import ./history { Entry, Event, Period, Treated }
import ./interview { Answer, TreatmentAnswer }
import ./names { Name }
import ./plan { Facts, Trial }
import ./product { Product }
import ./quotas { max_earlier_trials, max_entries, max_failures, max_trials }
import ./refusals
import ./safety
import ./schedule { Pace }
import ./timers { Application, ExtraMinutes, Order }
import ./warnings

pub data Client {
  name: Name,
  history: List<Entry> = [],
  earlier_trials: List<EarlierTrial> = [],  // Oldest first.
  consultation: Consultation? = none,
}

pub fn Client.current(self) -> Consultation { @consultation else fail refusals.no_consultation() }

spec fn Client.is_open(self, now: Moment) -> Bool {
  @consultation is some(current) and current.application is none and now - current.began < 24h
}

spec fn Client.is_open_for(self, span: Span, now: Moment) -> Bool {
  @is_open(now)
    and @consultation is some(current)
    and span.from_mm < span.to_mm <= current.length_mm
}

// The consultation, if it can still be changed.
fn Client.open(self, now: Moment) -> Consultation {
  claim succeeds == @is_open(now)

  current = @current()
  if current.application is not none { fail refusals.already_applied() }
  if current.has_expired(now) { fail refusals.expired() }
  current
}

spec fn Client.has_running_timers(self, now: Moment) -> Bool {
  @consultation?.application is some(application) and application.is_running(now)
}

// The code uses this, and the claims use `has_running_timers`.
fn Client.is_timing(self, now: Moment) -> Bool {
  @consultation?.application is some(application) and application.is_running(now)
}

// The consultation, if it can still be changed or its timers are running.
fn Client.ongoing(self, now: Moment) -> Consultation {
  claim succeeds == (@is_open(now) or @has_running_timers(now))

  if @is_timing(now) { @current() } else { @open(now) }
}

// The claims about growth say nothing of hair that can't have grown from its haircuts.
pub spec fn Client.is_possible(self) -> Bool {
  opaque
  if @consultation is some(visit) { visit.fits(@history) }
}

// Whether today's hair can have grown from every haircut on record.
spec fn Consultation.fits(self, entries: [Entry]) -> Bool {
  every entry in entries { can_have_followed(entry.event, @length_mm, @growth, @began) }
}

spec fn can_have_followed(event: Event, length_mm: Int, growth: Growth, began: Moment) -> Bool {
  opaque
  if event is :haircut(cut) {
    30 * length_mm
      <= 30 * cut.left_mm
        + growth.fastest * history.days_since(cut.period.earliest, time.date(began))
  }
}

fn check_haircuts(hair_today: Hair) {
  claim succeeds == every cut in hair_today.haircuts { hair_today.can_follow(cut) }

  cut = hair_today.haircuts.first_where(cut => not hair_today.can_follow(cut)) else return
  fail refusals.impossible_haircut(cut, hair_today.length_mm)
}
