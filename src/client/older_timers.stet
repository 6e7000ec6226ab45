// Timers that an older build started. It saved neither their `latest_end` nor their `entry_id`, and
// no other running code has to know that. `changes.names_entry` is the rule that lets them be
// mended.
part of client

// They stay that way even once they have named their entry.
fn are_from_older_build(application: Application) -> Bool {
  application.latest_end is none or application.entry_id is none
}

// Timers start only once the questions are over, and then nothing but removing an entry begins
// those again.
fn Consultation.has_lost_entry_since_start(self) -> Bool { @known_days == 0 }

// The product's own entry in the history. For older timers that's the last one, until they name it.
// They have none once any entry is removed, since that may have been their own, or have had a limit
// that they didn't save.
fn Client.own_entry_id(self) -> Text? {
  visit = try @consultation
  application = try visit.application
  if are_from_older_build(application) and visit.has_lost_entry_since_start() { return none }
  application.entry_id else @history.last()?.id
}

// Older timers have to name their entry before the history grows, while it's still the last.
fn Client.name_own_entry(self, edit application: Application) {
  if application.entry_id is none { application.entry_id = @own_entry_id() }
}

// The minute by which the limits at the start needed the rinse to end. Older timers have no such
// bound, so they keep only to what's on record now.
fn latest_end_at_start(application: Application) -> Int {
  application.latest_end else Int.max_value()
}
