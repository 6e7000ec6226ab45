// The minute by which an order's rinse has to end, if no hair is to go past a limit.
import ./limits
import ./plan { Facts }
import ./timers { Order }

// Whether a rinse that ends at this minute leaves every part within every limit.
pub spec fn is_in_time(order: Order, facts: Facts, end_minute: Int) -> Bool {
  every pass in order.passes() {
    every span in pass.sections { facts.permit(span, end_minute - pass.start_minute) }
  }
}

// The order's parts needn't be those of these facts, since the history may have changed since.
pub fn latest_end(order: Order, facts: Facts) -> Int {
  claim every minute: Int {
    (minute <= result) == (minute <= Int.max_value() and is_in_time(order, facts, minute))
  }

  by_mm = limits.along_hair(facts)
  var latest = Int.max_value()
  for i in 0..order.steps.size - 1 {
    pass = order.steps[i]
    for span in pass.sections {
      lowest = by_mm[span.from_mm..span.to_mm].min() else facts.instructions.limit_minutes
      prove every minutes: Int { facts.permit(span, minutes) == (minutes <= lowest) }
      latest = min(latest, pass.start_minute + lowest)
    }
  }

  latest
}
