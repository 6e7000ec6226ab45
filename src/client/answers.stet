// The client's answers, and the history that they add to.
part of client

// Whether the days from `from_age` to `known_days` are just those that the answer settles, given
// the entries from before it. The client counts days from now, and the consultation from when it
// began.
spec fn Consultation.is_settled_by(
  self,
  answer: Answer,
  from_age: Int,
  entries: [Entry],
  now: Moment,
) -> Bool {
  opaque
  later = history.days_since(time.date(@began), time.date(now))
  if answer.is_older_than_question(@hair(entries), later) { return @known_days == from_age }
  (every age in from_age..@known_days { answer.settles(age + later) })
    and (not answer.settles(@known_days + later) or @hair(entries).has_outgrown(@known_days))
}

spec fn Client.has_open_question(self) -> Bool {
  opaque
  @consultation is some(visit) and not visit.hair(@history).has_outgrown(visit.known_days)
}

// A treatment can still be told while the product is on the hair.
spec fn Client.takes_answer(self, answer: Answer, now: Moment) -> Bool {
  @is_open(now) or (@has_running_timers(now) and answer is :treatment(_))
}

// `entry_id` is for what the answer adds to the history. An answer is welcome even when no question
// is open, since a client may remember something late.
pub fn Client.answer(edit self, answer: Answer, entry_id: Str, now: Moment) {
  // The history gains just what the client said, dated from when they said it.
  claim if succeeds {
    old @consultation is some(was)
      and if answer is :nothing_else {
        @history == old @history
      } else {
        @history.last() is some(added)
          and @history == old @history + [added]
          and answer.is_saved_as(added.event, time.date(max(now, was.began)))
      }
  }

  // Before the start, the known time grows by the days that the answer settles, and by no others.
  claim if succeeds and (old self).is_open(now) {
    old @consultation is some(was)
      and @consultation is some(current)
      and current == Consultation { ..was, known_days: current.known_days }
      and was.known_days <= current.known_days
      and current.is_settled_by(answer, was.known_days, old @history, now)
  }

  // Whenever it was, a treatment never ends the questions. Having no more to tell always does.
  claim if succeeds and answer is :treatment(_) and (old self).has_open_question() {
    @has_open_question()
  }

  claim if succeeds and answer is :forgotten(_) | :nothing_else { not @has_open_question() }

  // After the start, no timer moves, and the new entry is never taken for the product's own.
  claim if succeeds and old @consultation is some(was) and was.application is some(running) {
    @consultation?.application is some(application)
      and @consultation == Consultation { ..was, application }
      and application == Application { ..running, entry_id: application.entry_id }
      and application.entry_id
        == (running.entry_id else if was.known_days > 0 { (old @history).last()?.id } else { none })
  }

  // It's taken just when it's in time, and only a haircut can be refused for what it says.
  claim if succeeds { (old self).takes_answer(answer, now) }
  claim if (old self).takes_answer(answer, now)
      and old @history.size < max_entries
      and answer is not :haircut(_) {
    succeeds
  }

  claim if succeeds {
    every used: Product? { changes.is_sound(old self, self, used, now) }
  }

  if answer is :treatment(told) and @is_timing(now) {
    @add_late_treatment(told, entry_id, now)
  } else {
    @answer_question(answer, entry_id, now)
  }

  proof only_haircuts_move_the_horizon(@current(), old @history, @history)
}

// The questions are over once the timers run, so this only adds to the history.
fn Client.add_late_treatment(edit self, told: TreatmentAnswer, entry_id: Str, now: Moment) {
  var current = @current()
  if edit current.application is some(application) { @name_own_entry(edit application) }
  @add_entry(Entry { id: entry_id, event: told.event(current.day_of(now)) })
  @consultation = current
}

// Saves the answer, and moves the questions on.
fn Client.answer_question(edit self, answer: Answer, entry_id: Str, now: Moment) {
  var current = @open(now)
  told_on = current.day_of(now)
  settled = answer.settled_days(current.hair(@history), history.age_of(current.today(), told_on))
  current.known_days = max(current.known_days, settled)

  if answer.event(told_on) is some(event) {
    entry = Entry { id: entry_id, event }
    check_haircuts(current.hair([entry]))
    @add_entry(entry)
  }

  @consultation = current
}

proof fn only_haircuts_move_the_horizon(visit: Consultation, before: [Entry], after: [Entry]) {
  spec has_same_cuts = every entry: Entry {
    if entry.event is :haircut(_) { before.has(entry) == after.has(entry) }
  }

  spec was = visit.hair(before)
  spec now = visit.hair(after)
  claim if has_same_cuts {
    every age: Int { now.has_outgrown(age) == was.has_outgrown(age) }
  }

  prove if has_same_cuts {
    every cut in was.haircuts { now.haircuts.has(cut) }
  }

  prove if has_same_cuts {
    every cut in now.haircuts { was.haircuts.has(cut) }
  }
}

pub fn Client.has_full_history(self) -> Bool { @history.size >= max_entries }

fn Client.add_entry(edit self, take entry: Entry) {
  if @has_full_history() { fail refusals.history_full() }
  @history.push(entry)
}

// A mistaken entry may have made the questions skip some time, so they begin again.
pub fn Client.remove_entry(edit self, entry_id: Str) {
  claim if succeeds and @consultation is some(current) { current.known_days == 0 }
  claim every entry in old @history { entry.id == entry_id or @history.has(entry) }
  claim if fails { self == old self }
  claim if succeeds {
    every used: Product?, now: Moment { changes.is_sound(old self, self, used, now) }
  }

  _ = @history.remove(error.found(@history.find_where(entry => entry.id == entry_id)))
  if edit @consultation is some(current) { current.known_days = 0 }
}
