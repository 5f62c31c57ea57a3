import ./samples { date, payable }
import ./terms { Money }

const payment = payable(40, deadline: "2026-03-01")
const rejection = Standing { verdict: :rejected }

// A statement that changes acme's lead A1.
fn statement_on(day: Str, was: Standing?, now: Standing, adjustment: Money) -> Statement {
  change = Change { partner: "acme", received: Moment.epoch(), was, now }
  Statement {
    day: date(day),
    adjustments: Map.of_pairs([("acme", adjustment)]),
    changes: Map.of_pairs([("A1", change)]),
  }
}

// Pays for A1 on February 1, and then records `next`.
fn payment_after(next: Statement) -> Payment? {
  var ledger = Ledger.new()
  ledger.record(statement_on("2026-02-01", was: none, now: payment, adjustment: 40))
  ledger.record(next)
  ledger.payment_for("A1")
}

test "a payment can be taken back on the day of its deadline, and no later" {
  expect payment_after(statement_on("2026-03-01", payment, rejection, -40)) is none
  expect payment_after(statement_on("2026-03-02", payment, rejection, -40)) fails :past_dispute(
    "A1"
  )
}

test "a final payment's verdict can change, but its deadline can't" {
  too_late = Standing { ..payment, verdict: :rejected }
  expect payment_after(statement_on("2026-03-02", payment, too_late, 0)) == payment.payment
  expect payment_after(
    statement_on("2026-03-02", payment, payable(40, "2026-04-01"), 0)
  ) fails :past_dispute("A1")
}

test "a lead can't be paid a second time" {
  expect payment_after(statement_on("2026-02-01", none, payment, 40)) fails :does_not_follow("A1")
}

test "a statement can't be dated before the last one" {
  expect payment_after(
    statement_on("2026-01-31", payment, rejection, -40)
  ) fails :before_last_settlement(date("2026-02-01"))
}

test "an adjustment that's wrong or missing is refused" {
  wrong = statement_on("2026-02-02", payment, rejection, -39.99)
  expect payment_after(each(wrong, Statement {
    ..wrong,
    adjustments: Map(),
  })) fails :wrong_adjustments(date("2026-02-02"))
}
