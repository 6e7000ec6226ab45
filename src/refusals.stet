// The status, the code and the wording of each refusal to change a client.
import error { Error }
import ./hair { Haircut, Length }

pub fn no_consultation() -> Error {
  error.new(404, "this client has no consultation", code: "no_consultation")
}

pub fn bad_span(length_mm: Length) -> Error {
  error.bad_request(
    "the span has to be a stretch of the hair, which ends at {length_mm} mm",
    code: "bad_span",
  )
}

pub fn impossible_haircut(cut: Haircut, length_mm: Length) -> Error {
  error.conflict(
    "hair that was cut to {cut.left_mm} mm {cut.ages.most} days ago can't be {length_mm} mm now, so correct the haircut, the length or the growth rates",
    code: "impossible_haircut",
  )
}

// It's too early or too late for the request.

pub fn timers_running() -> Error {
  error.conflict("the last consultation's timers are still running", code: "timers_running")
}

pub fn expired() -> Error {
  error.conflict("the consultation is a day old, so begin another", code: "expired")
}

pub fn not_ready() -> Error {
  error.conflict("the consultation has no schedule, and says why", code: "not_ready")
}

pub fn already_applied() -> Error {
  error.conflict(
    "the product has been applied, so begin another consultation",
    code: "already_applied",
  )
}

pub fn not_started() -> Error {
  error.conflict("the timers haven't started, so there's no rinse to put off", code: "not_started")
}

pub fn timers_done() -> Error {
  error.conflict("the time for the rinse has ended", code: "timers_done")
}

// A quota is full.

pub fn history_full() -> Error {
  error.conflict("the history is full, so remove an old entry", code: "history_full")
}

pub fn too_many_trials() -> Error {
  error.conflict("this consultation has too many trials", code: "too_many_trials")
}

pub fn too_many_failures() -> Error {
  error.conflict(
    "this consultation has too many failed trials, and all of that hair has failed already",
    code: "too_many_trials",
  )
}

pub fn too_many_earlier_trials() -> Error {
  error.conflict(
    "the client would have too many earlier trials, so delete any consultation and remove some",
    code: "too_many_earlier_trials",
  )
}

// The hair can't bear a later rinse.

pub fn trial_failed() -> Error {
  error.conflict("a trial strand has failed, so rinse now", code: "trial_failed")
}

pub fn restricted() -> Error {
  error.conflict(
    "a restriction now rules the product out, so it can't stay on longer",
    code: "restricted",
  )
}

pub fn limits_unknown() -> Error {
  error.conflict(
    "the limits of these timers aren't known, so rinse on time",
    code: "limits_unknown",
  )
}

pub fn over_limit(spare_minutes: Int) -> Error {
  error.conflict(
    "some hair would process past its limit, so the rinse can be put off by {spare_minutes} min at most",
    code: "over_limit",
  )
}
