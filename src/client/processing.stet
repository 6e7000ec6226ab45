// While the product is on the hair: starting the timers, and putting the rinse off.
part of client

pub spec fn Client.can_start(self, used: Product, now: Moment) -> Bool {
  opaque
  @is_open(now)
    and @history.size < max_entries
    and @consultation is some(current)
    and plan.decide(current.facts(@history, @earlier_trials, used)).advice is :apply(_)
}

// Whether the order is safe for all that's on record.
pub spec fn Client.may_follow(self, order: Order, used: Product) -> Bool {
  opaque
  @consultation is some(visit)
    and safety.is_safe(order, visit.facts(@history, @earlier_trials, used))
}

// Whether the timers have the last minute at which their rinse would be within every limit on
// record.
pub spec fn Client.sets_deadline(self, application: Application, used: Product) -> Bool {
  opaque
  visit = @consultation else return false
  application.latest_end
    == deadline.latest_end(application.order, visit.facts(@history, @earlier_trials, used))
}

// A target that reaches the tips takes in all the hair there is, even if the length was measured
// short.
fn Consultation.treated_span(self) -> Span {
  target = @target()
  if target.to_mm == @length_mm { Span { ..target, to_mm: max_length_mm } } else { target }
}

// Starts the timers, and adds the product to the history.
pub fn Client.start(edit self, used: Product, entry_id: Str, now: Moment) {
  // The order that's saved is safe for what was on record, and starts now.
  claim if succeeds {
    old @consultation is some(was)
      and was.application is none
      and @consultation?.application is some(application)
      and @consultation == Consultation { ..was, application }
      and application.started == now
      and (old self).may_follow(application.order, used)
      and (old self).sets_deadline(application, used)
  }

  // The next visit will know of the product, and where it went.
  claim if succeeds {
    old @consultation is some(was)
      and @history.last() is some(added)
      and @history == old @history + [added]
      and changes.is_use_of(added.event, used, was, now)
  }

  claim if succeeds { changes.is_sound(old self, self, used, now) }

  claim succeeds == (old self).can_start(used, now)

  var current = @open(now)
  facts = current.facts(@history, @earlier_trials, used)
  decided = plan.decide(facts)
  :apply(found) = decided.advice else fail refusals.not_ready()

  period = Period { earliest: time.date(now), latest: time.date(now) }
  treated = Treated { kind: used.kind, period, applied: current.treated_span() }
  @add_entry(Entry { id: entry_id, event: :treatment(treated) })

  order = timers.order(decided.parts, found, current.pace)
  proof safety.order_is_safe(order, facts, decided.parts, found)
  current.application = Application {
    started: now,
    order,
    latest_end: deadline.latest_end(order, facts),
    entry_id,
  }

  @consultation = current
}

// What's on record now about the hair that the product went on, so without the product's own entry.
// It's none if that can't be checked, because the product was deleted or its entry isn't known.
pub fn Client.facts_under_timers(self, used: Product?) -> Facts? {
  // Other claims rest on this, so it says that no other entry is left out.
  claim if @consultation is some(visit) and visit.application is some(application) {
    match (used, application.entry_id, @history.last()) {
      (some(product), some(id), _) if application.latest_end is not none or visit.known_days > 0 =>
        result == visit.facts(@history.filter(entry => entry.id != id), @earlier_trials, product)
      (some(product), none, some(last)) if visit.known_days > 0 => result
        == visit.facts(@history.filter(entry => entry.id != last.id), @earlier_trials, product)
      else => result is none
    }
  }

  visit = try @consultation
  own_id = try @own_entry_id()
  visit.facts(@history.filter(entry => entry.id != own_id), @earlier_trials, try used)
}

// Whether what's on record now can be checked, has no failed strand, and has no restriction or
// limit that a rinse ending at this minute would break. That has to keep to the limits from the
// start too.
pub spec fn Client.may_rinse_until(self, end_minute: Int, used: Product?) -> Bool {
  opaque
  visit = @consultation else return false
  application = visit.application else return false
  facts = @facts_under_timers(used) else return false
  (every report in visit.reports { report is not :failed(_) })
    and facts.instructions.allow(facts.hair, facts.target)
    and deadline.is_in_time(application.order, facts, end_minute)
    and if application.latest_end is some(latest) { end_minute <= latest }
}

// Puts the rinse off, if the limits at the start and all that's on record now allow it. `used` is
// the consultation's product, or none if that has been deleted.
pub fn Client.extend(edit self, minutes: ExtraMinutes, used: Product?, now: Moment) {
  // The rinse moves by just those minutes, and nothing else on record changes.
  claim if succeeds {
    old @consultation is some(was)
      and was.application is some(running)
      and @consultation?.application is some(application)
      and self == Client { ..old self, consultation: @consultation }
      and @consultation == Consultation { ..was, application }
      and changes.puts_off_rinse(running, application)
      and application.rinse().start_minute == running.rinse().start_minute + minutes
  }

  claim if fails { self == old self }
  claim succeeds
    == ((old self).has_running_timers(now)
      and old @consultation?.application is some(running)
      and running.rinse().end_minute + minutes <= Int.max_value()
      and (old self).may_rinse_until(running.rinse().end_minute + minutes, used))

  claim if succeeds { changes.is_sound(old self, self, used, now) }

  var current = @current()
  var application = current.application else fail refusals.not_started()

  if not application.is_running(now) { fail refusals.timers_done() }

  review = warnings.review(application, current, @facts_under_timers(used))
  spare =
    min(review.spare_minutes, latest_end_at_start(application) - application.rinse().end_minute)
  if minutes > spare {
    fail match review.warnings.first()?.reason {
      some(:trial_failed) => refusals.trial_failed()
      some(:restricted) => refusals.restricted()
      some(:limits_unknown) => refusals.limits_unknown()
      some(:over_limit) | none => refusals.over_limit(spare)
    }
  }

  application.put_off_rinse(minutes)
  current.application = application
  @consultation = current
}
