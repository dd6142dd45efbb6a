// An auditor closes a month, which saves its days and its statement for good.
import error
import settings
import time { YearMonth }
import server/db { Tx }
import server/http
import server/verbs { Verbs }
import ./access { Auditor }
import ./challenges
import ./closed_days
import ./excuses
import ./service_day { CityClock }
import ./statements { Statement, Wanted, whole_month_limits }
import ./vehicle_clash

pub fn add_routes(edit router: http.Router<Text>) {
  router.with(whole_month_limits, group => group.change("POST /months/:month/close", close_month))
}

fn close_month(auditor: Auditor, edit tx: Tx, month: YearMonth, wanted: Wanted) -> Statement {
  (clock, now) = (settings.Given<CityClock>.get(), Clock.now())
  if not clock.has_ended(month, now) {
    fail error.conflict("That month isn't over.", code: "month_not_over")
  }

  // This comes first, so that a month which an older build closed early is called closed.
  closing = access.begin_closing(edit tx, auditor, month)
  earliest = clock.earliest_closing(month)
  if now < earliest {
    fail error.conflict(
      "That month can be closed from {earliest}, which is 03:00 local time.",
      code: "grace_period",
    )
  }

  if challenges.seen_by(auditor.viewer).first_open(edit tx, month) is some(id) {
    fail error.conflict("Challenge {id} hasn't been settled.", code: "open_challenges")
  }

  if excuses.seen_by(auditor.viewer).first_open(edit tx, month) is some(id) {
    fail error.conflict("Excuse {id} hasn't been settled.", code: "open_excuses")
  }

  // The search for a clash reads the saved days, so they come first. A refusal rolls them back.
  saved_days = closed_days.save_month(edit tx, auditor, closing)

  // Closing can't be undone, so this stops a mistyped month from barring its orders for good.
  if saved_days.totals.payments().is_empty() {
    fail error.conflict("That month has no orders.", code: "no_orders")
  }

  vehicle_clash.refuse_any(edit tx, auditor, saved_days)
  statements.save(edit tx, auditor, closing, saved_days.totals)
  statements.find_saved(edit tx, auditor.viewer, month, wanted)
    else panic("the month was just closed")
}
