// Runs generated histories through the library and through a slow model of README.md and NOTES.md,
// which shares none of its code. The ledger is also held to SPEC.md's three rules, without the
// model's verdicts.
import random { Rng }
import time { Date }
import ./books { Books, Rejection }
import ./caps { CapTooLow }
import ./histories { History, days_after }
import ./lead { LeadId, Payment }
import ./ledger { Ledger }
import ./replay { Standing }
import ./resettle { preview, settle }
import ./saving { decode_ledger, encode_ledger }
import ./statement { Statement }
import ./terms { Exclusion }
import ./warnings { warnings }

type Standings = Map<LeadId, Standing>

// An inquiry, with all that the books and the earlier settlements say about it.
data Row {
  id: LeadId,
  partner: Text,
  person: Text,
  micros: Int,
  month: Text,
  period_micros: Int,
  cap: Int?,
  is_rejected: Bool,
  is_final: Bool,
  paid: Payment?,
  offer: Payment,
  untils: List<Date>,
}

fn person_with(key: Str) -> Text {
  var letters = key.char_list()
  while letters[0] is ' ' | '\t' { _ = letters.remove(0) }
  while letters[letters.size - 1] is ' ' | '\t' { _ = letters.pop() }
  letters.map(letter => "{if letters.has('@') { letter.upper_ascii() } else { letter }}").join("")
}

// Names each lead's prospect, by renaming all of one prospect's leads at each merge.
fn people_on(books: Books, day: Date) -> Map<LeadId, Text> {
  var people = Map<LeadId, Text>()
  for inquiry in books.inquiries { people[inquiry.lead] = person_with(inquiry.prospect) }
  for merge in books.merges.filter(merge => merge.on <= day) {
    (kept, dropped) = (copy people[merge.lead], copy people[merge.same_as])
    for _, edit person in people {
      if person == dropped { person = kept }
    }
  }

  people
}

fn period_days(exclusion: Exclusion, received: Moment) -> Int {
  match exclusion {
    :always(days) => days
    :schedule(lengths) => lengths.entry_list()
        .filter(entry => entry.key.start_of_day() <= received)
        .max_by(entry => entry.key)?.value
      else panic("every history has a period")
  }
}

// Returns a row for each inquiry that has come by the end of `day`, earliest first.
fn rows_on(books: Books, before: Standings, day: Date) -> List<Row> {
  people = people_on(books, day)
  var rows = List<Row>()
  for inquiry in books.inquiries {
    if inquiry.received >= days_after(day, 1).start_of_day() { continue }
    contract = books.terms.partners[inquiry.partner]
    price = contract.prices.entry_list()
        .filter(entry => entry.key.start_of_day() <= inquiry.received)
        .max_by(entry => entry.key)
      else panic("every history has a price")
    cap = contract.caps.entry_list()
      .filter(entry => entry.key.first_day().start_of_day() <= inquiry.received)
      .max_by(entry => entry.key)
    paid = before.get(inquiry.lead)?.payment
    rows.push(Row {
      id: inquiry.lead,
      partner: inquiry.partner,
      person: people[inquiry.lead],
      micros: inquiry.received.micros(),
      month: "{inquiry.received}"[..7],
      period_micros: period_days(books.terms.exclusion_days, inquiry.received) * 86_400_000_000,
      cap: cap?.value,
      is_rejected: books.rejections.any(each => each.lead == inquiry.lead and each.on <= day),
      is_final: paid is some(payment) and payment.deadline < day,
      paid,
      offer: Payment { amount: price.value, deadline: days_after(day, contract.dispute_days) },
      untils: books.extensions
        .filter(each => each.lead == inquiry.lead and each.on <= day)
        .map(each => each.until),
    })
  }

  rows.sorted_by(row => (row.micros, row.id[..]))
}

fn are_close(a: Row, b: Row) -> Bool {
  period_micros = if a.micros <= b.micros { a.period_micros } else { b.period_micros }
  a.id != b.id and a.person == b.person and (a.micros - b.micros).abs() < period_micros
}

fn share_cap(a: Row, b: Row) -> Bool { a.partner == b.partner and a.month == b.month }

fn fits_caps(paid: [Row]) -> Bool {
  paid.all(row => not (row.cap is some(cap) and paid.count(other => share_cap(row, other)) > cap))
}

// Returns how each row stands after a settlement, or none if that has to be refused.
fn model_standings(rows: [Row]) -> Standings? {
  var winners = rows.filter(row => row.is_final)
  if not fits_caps(winners) { return none }

  var standings = Standings(), holders = List<Row>()
  for at, row in rows {
    kept = if row.is_final { row.paid } else { none }
    standing = if row.is_rejected {
      Standing { verdict: :rejected, payment: kept }
    } else if holders.last_where(other => are_close(row, other)) is some(earlier) {
      Standing { verdict: :duplicate(earlier.id), payment: kept }
    } else if row.is_final {
      Standing { verdict: :payable, payment: kept }
    } else if rows[at..].first_where(other => other.is_final and are_close(row, other))
        is some(later) {
      Standing { verdict: :duplicate(later.id) }
    } else if row.cap is some(cap) and winners.count(other => share_cap(row, other)) >= cap {
      Standing { verdict: :over_cap }
    } else {
      winners.push(row)
      var payment = Payment { ..row.offer, deadline: row.paid?.deadline else row.offer.deadline }
      for until in row.untils {
        if until > payment.deadline { payment.deadline = until }
      }

      Standing { verdict: :payable, payment }
    }

    if row.is_final or standing.verdict is :payable | :over_cap { holders.push(row) }
    standings[row.id] = standing
  }

  standings
}

// What the settlement on `day` that left this ledger has to say of the rows that it passed over.
pub fn model_warnings(ledger: Ledger, books: Books, day: Date) -> List<Text> {
  files: List<(Text, List<(Text, LeadId)>)> = [
    ("inquiries", books.inquiries.map(row => (Text("{row.received}"[..10]), row.lead))),
    ("rejections", books.rejections.map(row => ("{row.on}", row.lead))),
    ("merges", books.merges.map(row => ("{row.on}", row.lead))),
    ("extensions", books.extensions.map(row => ("{row.on}", row.lead))),
  ]
  var lines = List<Text>()
  for (name, rows) in files {
    ahead = rows.filter(row => row.0 > "{day}")
    (latest, lead) = ahead.first_where(row => ahead.all(other => other.0 <= row.0)) else continue
    lines.push(
      "{name}.csv: {ahead.size} dated after this settlement, the latest {latest} (lead {lead})"
    )
  }

  // Someone counts on each of these rows. If a payment didn't get that time, they must be told.
  for row in books.extensions.filter(row => row.on <= day <= row.until) {
    if ledger.payment_for(row.lead)?.deadline is some(deadline) and deadline < row.until {
      lines.push_unique(
        "extensions.csv: too late for lead {row.lead}, whose deadline was {deadline}"
      )
    }
  }

  lines
}

fn cents_earned_by(partner: Str, rows: [Row], standings: Standings) -> Int {
  rows
    .filter(row => row.partner == partner)
    .sum(row => standings.get(row.id)?.payment?.amount.units else 0)
}

// A statement lists just the leads that changed, in the order that they came, and adds them up.
fn expect_statement(statement: Statement, rows: [Row], before: Standings, after: Standings) {
  changed = rows.filter(row => before.get(row.id) != after[row.id])
  expect statement.changes.keys() == changed.map(row => row.id)
  for row in changed {
    change = statement.changes[row.id]
    expect change.partner == row.partner and change.received.micros() == row.micros
    expect change.was == before.get(row.id) and change.now == after[row.id]
  }

  expect statement.adjustments.keys() == ["acme", "bolt", "core"]
  for partner, amount in statement.adjustments {
    expect amount.units
      == cents_earned_by(partner, rows, after) - cents_earned_by(partner, rows, before)
  }
}

fn expect_no_harm(ledger: Ledger, rows: [Row]) {
  for row in rows.filter(row => row.is_final) { expect ledger.payment_for(row.id) == row.paid }
  paid_rows = rows.filter(row => ledger.payment_for(row.id) is not none)
  expect fits_caps(paid_rows)
  for row in paid_rows {
    expect row.is_final or not (row.is_rejected or paid_rows.any(other => are_close(row, other)))
    if row.paid is some(was) and ledger.payment_for(row.id) is some(now) {
      expect now.deadline >= was.deadline
    }
  }
}

// Neither the order of the books, nor deleting their extensions, nor the passing of time changes
// any payment.
fn expect_at_rest(ledger: Ledger, history: History, edit rng: Rng) {
  var books = copy history.books
  rng.shuffle(edit books.inquiries)
  rng.shuffle(edit books.rejections)
  rng.shuffle(edit books.merges)
  rng.shuffle(edit books.extensions)
  expect preview(ledger, books, history.today).changes.is_empty()
  expect preview(ledger, Books { ..books, extensions: [] }, history.today).changes.is_empty()

  // Whatever is dated ahead would be news on a later day, so it's withdrawn or rejected.
  books.rejections.retain(rejection => rejection.on <= history.today)
  books.merges.retain(merge => merge.on <= history.today)
  books.extensions.retain(extension => extension.on <= history.today)
  for inquiry in books.inquiries.filter(inquiry => not ledger.entries.has(inquiry.lead)) {
    books.rejections.push(Rejection { lead: inquiry.lead, on: history.today })
  }

  later = preview(ledger, books, days_after(history.today, rng.below(30)))
  expect later.changes.all((_, change) => change.was?.payment == change.now.payment)
}

fn expect_history_settles(seed: Int) {
  var rng = random.new(seed), history = History.new(edit rng)
  var ledger = Ledger.new(), before = Standings()
  for _ in 0..12 {
    for _ in 0..rng.below(12) { history.advance(edit rng) }
    rows = rows_on(history.books, before, history.today)
    after = model_standings(rows) else {
      expect settle(edit ledger, history.books, history.today) fails CapTooLow { .. }
      history.raise_caps()
      continue
    }

    expect_statement(settle(edit ledger, history.books, history.today), rows, before, after)
    expect ledger.entries.size == after.size
    for id, standing in after { expect ledger.entries[id].standing == standing }
    expect warnings(ledger, history.books, history.today).map(warning => "{warning}")
      == model_warnings(ledger, history.books, history.today)
    expect_no_harm(ledger, rows)
    expect_at_rest(ledger, history, edit rng)
    before = after
  }

  expect decode_ledger(encode_ledger(ledger)) == ledger
}

test "any history settles as the model does" (seed: Int) { expect_history_settles(seed) }

// A quick run only generates a few seeds, which is too few to meet the rarer cases.
test "a hundred fixed histories settle as the model does" { expect_history_settles(each(0..100)) }

// Makes each settlement with and without one more entry in the schedule.
fn expect_history_spares_the_past(seed: Int) {
  var rng = random.new(seed), history = History.new(edit rng), ledger = Ledger.new()
  for _ in 0..12 {
    for _ in 0..rng.below(16) { history.advance(edit rng) }
    var other_history = copy history, other_ledger = copy ledger
    _ = settle(edit ledger, history.books, history.today) catch CapTooLow(_) {
      history.raise_caps()
      continue
    }

    start = other_history.schedule_period(edit rng).start_of_day()
    _ = settle(edit other_ledger, other_history.books, history.today)
    for id, entry in ledger.entries {
      if entry.received < start { expect other_ledger.entries[id] == entry }
    }
  }
}

test "a new exclusion period changes no lead from before its date" (seed: Int) {
  expect_history_spares_the_past(seed)
}

test "a new period spares the past in a hundred fixed histories" {
  expect_history_spares_the_past(each(0..100))
}
