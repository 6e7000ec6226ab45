// How a saved row may change, whichever route changes it. `State.rules` applies these.
// They don't call the methods that make the changes, since a slip there would then be here too.
import time
import ./client { Client, Consultation }
import ./earlier { EarlierTrial }
import ./hair { max_length_mm }
import ./history { Entry, Event }
import ./product { Product }
import ./timers { Application }

// Whether it has only just begun, so that nothing counts as answered for, tested or applied.
pub fn is_fresh(visit: Consultation, now: Moment) -> Bool {
  visit.began == now
    and visit.known_days == 0
    and visit.reports.is_empty()
    and visit.application is none
}

// Whether it's about the same hair and product, and still has every trial, limit and failure.
fn continues(visit: Consultation, was: Consultation) -> Bool {
  visit.began == was.began
    and visit.product_id == was.product_id
    and visit.length_mm == was.length_mm
    and visit.growth == was.growth
    and visit.reports.starts_with(was.reports)
}

pub fn keeps_reports(before: Client?, after: Client, now: Moment) -> Bool {
  visit = after.consultation else return true
  is_fresh(visit, now) or (before?.consultation is some(was) and continues(visit, was))
}

// Whether `has` is `had`, and then an earlier trial for each of the consultation's findings.
pub fn adds_findings(had: [EarlierTrial], has: [EarlierTrial], ended: Consultation) -> Bool {
  findings = ended.findings()
  has.starts_with(had) and has.size - had.size == findings.size and every i, finding in findings {
    has[had.size + i].product_id == ended.product_id
      and has[had.size + i].date == time.date(ended.began)
      and has[had.size + i].span == finding.span
      and has[had.size + i].outcome == finding.outcome
  }
}

// A consultation that ends leaves its failures and its limits with the client.
pub fn leaves_earlier_trials(before: Client?, after: Client) -> Bool {
  was = before else return true
  ended = was.consultation else return true
  (after.consultation is some(visit) and continues(visit, ended))
    or adds_findings(was.earlier_trials, after.earlier_trials, ended)
}

// An earlier trial is never altered, and is lost only by a change that does nothing else.
pub fn keeps_earlier_trials(before: Client?, after: Client) -> Bool {
  was = before else return true
  (had, has) = (was.earlier_trials, after.earlier_trials)
  if has.starts_with(had) { return true }
  if has.size != had.size - 1 or after != Client { ..was, earlier_trials: has } { return false }

  var gap = 0
  while gap < has.size and has[gap] == had[gap] { gap += 1 }
  every i in gap..has.size { has[i] == had[i + 1] }
}

// Whether just the rinse has moved, to a later time that's within the limits from the start.
pub fn puts_off_rinse(was: Application, application: Application) -> Bool {
  (had, has) = (was.order.steps, application.order.steps)
  old_rinse = had.last() else return false
  rinse = has.last() else return false
  application.started == was.started
    and has[..has.size - 1] == had[..had.size - 1]
    and rinse.action == old_rinse.action
    and rinse.sections == old_rinse.sections
    and rinse.start_minute > old_rinse.start_minute
    and i128(rinse.end_minute) - old_rinse.end_minute == rinse.start_minute - old_rinse.start_minute
    and application.latest_end == was.latest_end
    and application.entry_id == was.entry_id
    and (was.latest_end is not some(latest) or rinse.end_minute <= latest)
}

// Whether an older build's timers have just been told that their entry is the last of these.
fn names_entry(was: Application, application: Application, entries: [Entry]) -> Bool {
  was.entry_id is none and application == Application { ..was, entry_id: entries.last()?.id }
}

// Running timers go only with their whole consultation, and only their rinse can be put off.
pub fn keeps_timers(before: Client?, after: Client, now: Moment) -> Bool {
  was = before else return true
  application = was.consultation?.application else return true
  visit = after.consultation else return true
  visit.application == application
    or not application.is_running(now)
    or (visit.application is some(named) and names_entry(application, named, was.history))
    or (visit.application is some(moved) and puts_off_rinse(application, moved))
}

// The time that was answered for may rest on any entry.
pub fn asks_again_after_loss(before: Client?, after: Client) -> Bool {
  was = before else return true
  visit = after.consultation else return true
  visit.known_days == 0 or after.history.starts_with(was.history)
}

// A trial vouches for one revision, so a corrected product needs a number that it hasn't had.
pub fn renumbers_correction(before: Product?, after: Product) -> Bool {
  before is not some(was) or was == after or after.revision > was.revision
}

// Whether the event says that the product went on the consultation's target today.
pub spec fn is_use_of(event: Event, used: Product, visit: Consultation, now: Moment) -> Bool {
  opaque
  target = visit.target()
  event is :treatment(told)
    and told.kind == used.kind
    and told.applied.from_mm == target.from_mm
    and told.applied.to_mm
      == (if target.to_mm < visit.length_mm { target.to_mm } else { max_length_mm })
    and told.period.earliest == time.date(now)
    and told.period.latest == time.date(now)
}

// Whether any timers that it gains start now, are safe for the record and the product that were
// saved before, and come with an entry for where the product went. Their target never changes, and
// their rinse is only put off as far as the hair can bear.
spec fn starts_safely(before: Client?, after: Client, used: Product?, now: Moment) -> Bool {
  application = after.consultation?.application else return true
  was = before else return false
  visit = was.consultation else return false
  if after.consultation?.chosen_target != visit.chosen_target { return false }
  visit.application == application
    or (visit.application is some(unnamed) and names_entry(unnamed, application, was.history))
    or (visit.application is some(running)
      and puts_off_rinse(running, application)
      and application.order.steps.last() is some(rinse)
      and was.may_rinse_until(rinse.end_minute, used))
    or (application.started == now
      and used is some(product)
      and was.may_follow(application.order, product)
      and was.sets_deadline(application, product)
      and after.history.last() is some(added)
      and application.entry_id == added.id
      and is_use_of(added.event, product, visit, now))
}

// No change lets in a haircut that today's hair can't have grown from.
spec fn stays_possible(before: Client?, after: Client) -> Bool {
  after.is_possible() or (before is some(was) and not was.is_possible())
}

// Each edit of a client claims this, and `State.rules` asks for it. It's opaque so that a route's
// proof only has to match the two, since that gets lost if it looks inside.
pub spec fn is_sound(before: Client?, after: Client, used: Product?, now: Moment) -> Bool {
  opaque
  keeps_reports(before, after, now)
    and leaves_earlier_trials(before, after)
    and keeps_earlier_trials(before, after)
    and keeps_timers(before, after, now)
    and asks_again_after_loss(before, after)
    and starts_safely(before, after, used, now)
    and stays_possible(before, after)
}
