// Runs generated histories through the library and through a slow model of NOTES.md, which shares
// none of its code. The ledger is also held to SPEC.md's three rules, without the model's help.
import random
import time { Date }
import ./books { Books, Inquiry, Merge, Rejection }
import ./caps { CapTooLow }
import ./ledger { Entry, Ledger }
import ./resettle { preview, settle }
import ./terms { Contract, Money, Terms }

const period = 10
const partners: List<Text> = ["acme", "bolt", "core"]
const dispute_days = [0, 6, 25]

// Days count from this date, so that a short history crosses the end of a month.
fn date_of(day: Int) -> Date {
  Date { year: 2026, month: 1, day: 10 }.plus_days(day) else panic("a history is short")
}

data Paid { cents: Int, deadline: Int }

data Row {
  id: Text,
  partner: Size,
  key: Int,
  person: Int,  // Starts as the key, and is changed by merges.
  day: Int,
  is_rejected: Bool = false,
  paid: Paid? = none,
  verdict: Text = "",
}

// The rows are in the order that they were reported, which isn't the order that they came.
data Model {
  today: Int = 0,
  rows: List<Row> = [],
  merges: List<Merge> = [],
  cents: [Int; 3] = [4000, 2500, 0],
  caps: [Int; 3] = [2, 3, 99],
}

fn is_final(row: Row, today: Int) -> Bool { row.paid is some(paid) and paid.deadline < today }

fn are_close(a: Row, b: Row) -> Bool {
  a.id != b.id and a.person == b.person and (a.day - b.day).abs() < period
}

fn share_cap(a: Row, b: Row) -> Bool {
  a.partner == b.partner and date_of(a.day).year_month() == date_of(b.day).year_month()
}

// Returns the rows as they stand after a settlement, or none if it has to be refused.
fn Model.settled_rows(self) -> List<Row>? {
  finals = @rows.filter(row => is_final(row, @today))
  if finals.any(row => finals.count(other => share_cap(row, other)) > @caps[row.partner]) {
    return none
  }

  var done = List<Row>(), firsts = List<Row>(), winners = copy finals
  for row in @rows.sorted_by(row => (row.day, row.id[..])) {
    var next = row
    if is_final(row, @today) {
      is_repeat = done.any(other => is_final(other, @today) and are_close(row, other))
      next.verdict = if row.is_rejected {
        "rejected"
      } else if is_repeat {
        "duplicate"
      } else {
        "payable"
      }
    } else if row.is_rejected {
      next = Row { ..row, verdict: "rejected", paid: none }
    } else if (firsts + finals).any(other => are_close(row, other)) {
      next = Row { ..row, verdict: "duplicate", paid: none }
    } else if winners.count(other => share_cap(row, other)) >= @caps[row.partner] {
      firsts.push(row)
      next = Row { ..row, verdict: "over_cap", paid: none }
    } else {
      firsts.push(row)
      winners.push(row)
      next.verdict = "payable"
      if row.paid?.cents != @cents[row.partner] {
        next.paid = Paid {
          cents: @cents[row.partner],
          deadline: @today + dispute_days[row.partner],
        }
      }
    }

    done.push(next)
  }

  @rows.map(row => done.first_where(other => other.id == row.id) else panic("every row is done"))
}

fn Model.books(self) -> Books {
  var terms = Terms { exclusion_days: period, partners: Map() }
  for at, name in partners {
    terms.partners[name] = Contract {
      dispute_days: dispute_days[at],
      prices: Map.of_pairs([(date_of(-99), Money.units(@cents[at]))]),
      caps: Map.of_pairs([(date_of(-99).year_month(), @caps[at])]),
    }
  }

  Books {
    terms,
    inquiries: @rows.map(row => Inquiry {
      lead: row.id,
      partner: partners[row.partner],
      prospect: "prospect {row.key}",
      received: date_of(row.day).start_of_day(),
    }),
    rejections: @rows
      .filter(row => row.is_rejected)
      .map(row => Rejection { lead: row.id, on: date_of(@today) }),
    merges: @merges,
  }
}

// Makes one thing happen. An inquiry may be reported late, and a rejection may be withdrawn.
fn Model.advance(edit self, edit rng: random.Rng) {
  kind = rng.below(20)
  if kind < 9 or @rows.is_empty() {
    key = rng.below(8)
    person = @rows.first_where(row => row.key == key)?.person else key
    @rows.push(Row {
      id: "L{@rows.size}",
      partner: rng.below(3),
      key,
      person,
      day: @today - rng.below(15),
    })
  } else if kind < 12 {
    edit row = @rows[rng.below(@rows.size)]
    row.is_rejected = not row.is_rejected
  } else if kind < 13 {
    (one, other) = (@rows[rng.below(@rows.size)], @rows[rng.below(@rows.size)])
    @merges.push(Merge { lead: one.id, same_as: other.id, on: date_of(@today) })
    for edit row in @rows {
      if row.person == one.person { row.person = other.person }
    }
  } else if kind < 14 {
    @cents[rng.below(3)] = rng.below(3) * 1250
  } else if kind < 15 {
    @caps[rng.below(3)] = rng.below(6)
  } else {
    @today += rng.below(8)
  }
}

fn cents_paid_to(rows: [Row], partner: Int) -> Int {
  rows.filter(row => row.partner == partner).sum(row => row.paid?.cents else 0)
}

fn expect_same(ledger: Ledger, rows: [Row]) {
  expect ledger.entries.size == rows.size
  for row in rows {
    standing = ledger.entries[row.id].standing
    expect "{standing.verdict}".trim_prefix(":").starts_with(row.verdict)
    expect standing.payment?.amount.units == row.paid?.cents
    expect standing.payment?.deadline == row.paid.map(paid => date_of(paid.deadline))
  }
}

fn expect_no_harm(before: Ledger, after: Ledger, model: Model) {
  day = date_of(model.today)
  paid_rows = model.rows.filter(row => after.payment_for(row.id) is not none)
  var final_ids = Set<Text>()
  for id, entry in before.entries {
    if entry.standing.payment is some(payment) and payment.deadline < day {
      expect after.payment_for(id) == payment
      final_ids.add(id)
    }
  }

  for row in paid_rows {
    expect paid_rows.count(other => share_cap(row, other)) <= model.caps[row.partner]
    expect final_ids.has(row.id)
      or not (row.is_rejected or paid_rows.any(other => are_close(row, other)))
  }
}

// Neither the passing of time nor the order of the books moves any money.
fn expect_at_rest(ledger: Ledger, model: Model, edit rng: random.Rng) {
  var books = model.books()
  rng.shuffle(edit books.inquiries)
  rng.shuffle(edit books.merges)
  expect preview(ledger, books, date_of(model.today)).changes.is_empty()
  later = preview(ledger, books, date_of(model.today + rng.below(30)))
  expect later.changes.all((_, change) => change.was?.payment == change.now.payment)
}

test "any history settles as the model does" (seed: Int) {
  var rng = random.new(seed), model = Model {}, ledger = Ledger.new()
  for _ in 0..12 {
    for _ in 0..rng.below(9) { model.advance(edit rng) }
    rows = model.settled_rows() else {
      expect settle(edit ledger, model.books(), date_of(model.today)) fails CapTooLow { .. }
      for edit cap in model.caps { cap += 1 }
      continue
    }

    before = copy ledger
    statement = settle(edit ledger, model.books(), date_of(model.today))
    for at, name in partners {
      expect statement.adjustments[name].units
        == cents_paid_to(rows, at) - cents_paid_to(model.rows, at)
    }

    expect_same(ledger, rows)
    expect_no_harm(before, ledger, model)
    expect_at_rest(ledger, model, edit rng)
    model.rows = rows
  }
}
