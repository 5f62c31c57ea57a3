import random { Rng }
import ./lead { LeadId }
import ./ledger { Ledger }
import ./resettle { preview, settle }
import ./samples { date, inquiry, next_statement, sample_books, with_a1_rejected }
import ./statement { Change }
import ./terms { PartnerId }

fn report_on(day: Str) -> Text { report(next_statement(with_a1_rejected(), day)) }

test "a report says why each lead lost or gained its payment" {
  expect report_on("2026-02-15") == """
    Settlement of 2026-02-15

    Lead  Partner  Received    Amount  Was                        Now
    A1    acme     2026-01-05  -40.00  paid, deadline 2026-03-18  rejected
    B1    bolt     2026-01-08  +25.00  duplicate of A1            paid, deadline 2026-03-07
    B2    bolt     2026-01-20  -27.50  paid, deadline 2026-02-21  over the cap

    Partner  Adjustment
    acme         -40.00
    bolt          -2.50

    """
}

test "a report says when a rejection came too late, and when nothing changed" {
  expect report_on("2026-03-19")
    .contains("0.00  paid, deadline 2026-03-18  rejected, but past dispute\n")
  expect report_on("2026-02-09").contains("\nNo lead has changed.\n")
}

test "a name can't forge a line or control the terminal" {
  adjustments: Map<PartnerId, Money> = Map.of_pairs([("x\nacme\u{1b}", 0)])
  text = report(Statement { day: date("2026-02-01"), adjustments, changes: Map() })
  expect text.contains("x\u{fffd}acme\u{fffd}")
}

test "nor can the name in a refund or an account" {
  expect report_account(Account { partner: "x\nacme", lines: [] })
    .starts_with("Account of x\u{fffd}acme\n")
  expect report_refund(Refund { day: date("2026-02-01"), partner: "x\nacme\u{1b}", amount: 1 })
    == "Refund of 2026-02-01: 1.00 from x\u{fffd}acme\u{fffd}\n"
}

test "one long lead id doesn't widen every line" {
  var books = sample_books()
  books.inquiries.push(inquiry("x".repeat(10_000), "acme", "cy", "2026-01-25T09:00:00Z"))
  expect report(preview(Ledger.new(), books, date("2026-02-01")))
    .contains("\nA1    acme     2026-01-05  +40.00  new  paid, deadline 2026-03-18\n")
}

// Most are short, and a few are thousands of bytes long.
fn any_name(prefix: Str, edit rng: Rng) -> Text {
  prefix + "x".repeat(rng.below(if rng.chance(0.05) { 10_000 } else { 20 }))
}

// `names` has those that belong on each line after the heading.
fn expect_lines(table_text: Str, names: [List<Text>]) {
  lines = table_text.lines()[1..]
  expect lines.size == names.size
  for at, line in lines {
    expect names[at].all(name => line.contains(name))
    expect line.size <= names[at].sum(name => name.size) + 1_000
  }
}

test "a line has its own names whole, and doesn't grow with those of others" (seed: Int) {
  var rng = random.new(seed), changes = Map<LeadId, Change>()
  var adjustments = Map<PartnerId, Money>(), names = List<List<Text>>()
  for number in 0..50 {
    row = ["L", "P", "W", "N"].map(letter => any_name("{letter}{number}", edit rng))
    changes[row[0]] = Change {
      partner: row[1],
      received: Moment.epoch(),
      was: Standing { verdict: :duplicate(row[2]) },
      now: Standing { verdict: :duplicate(row[3]) },
    }

    adjustments[row[1]] = 0
    names.push(row)
  }

  text = report(Statement { day: date("2026-02-01"), adjustments, changes })
  parts = text.split_text("\n\n").list()
  expect_lines(parts[1], names)
  expect_lines(parts[2], names.map(row => copy row[1..2]))
}

test "cents are written as Money is" (cents: Int) {
  expect money_text(cents) == "{Money.units(cents)}"
}
