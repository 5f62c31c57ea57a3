import ./books { Inquiry, Merge, Rejection }
import ./replay { Verdict }
import ./samples {
  date, extension, inquiry, month, next_statement, payable, sample_books, settled_on,
  with_a1_rejected,
}
import ./terms { Exclusion, ExclusionDays, Money, PartnerId }

fn owed(acme: Money, bolt: Money) -> Map<PartnerId, Money> {
  Map.of_pairs([("acme", acme), ("bolt", bolt)])
}

test "the first settlement pays for each prospect's first lead" {
  expect settled_on("2026-02-01").statements[0].adjustments == owed(acme: 40, bolt: 27.50)
}

test "every partner gets an adjustment, even when nothing has changed" {
  statement = next_statement(sample_books(), each("2026-02-01", "2030-01-01"))
  expect statement.changes.is_empty() and statement.adjustments == owed(acme: 0, bolt: 0)
}

test "a rejection pays a former duplicate, which shifts the other partner's cap" {
  statement = next_statement(with_a1_rejected(), "2026-02-21")
  expect statement.adjustments == owed(acme: -40, bolt: -2.50)
  expect statement.changes["B1"].was == Standing { verdict: :duplicate("A1") }
  expect statement.changes["B1"].now == payable(25, deadline: "2026-03-13")
  expect statement.changes["B2"].now == Standing { verdict: :over_cap }
}

test "a former duplicate isn't paid if final payments have filled its month" {
  statement = next_statement(with_a1_rejected(), "2026-02-22")
  expect statement.adjustments == owed(acme: -40, bolt: 0)
  expect statement.changes["B1"].now == Standing { verdict: :over_cap }
}

test "a rejection that's settled after the deadline is recorded, and moves no money" {
  statement = next_statement(with_a1_rejected(), "2026-03-19")
  expect statement.adjustments == owed(acme: 0, bolt: 0)
  expect statement.changes.keys() == ["A1"] and statement.changes["A1"].now.verdict is :rejected
}

test "a merge takes back the later payment, or the earlier if only that is open, or neither" {
  merge = Merge { lead: "B2", same_as: "A1", on: date("2026-02-10") }
  books = Books { ..sample_books(), merges: [merge] }
  expect next_statement(books, "2026-02-21").adjustments == owed(acme: 0, bolt: -27.50)
  expect next_statement(books, "2026-02-22").adjustments == owed(acme: -40, bolt: 0)
  expect next_statement(books, "2026-03-19").adjustments == owed(acme: 0, bolt: 0)
}

test "withdrawing a rejection restores the payments" {
  var ledger = settled_on("2026-02-01")
  _ = settle(edit ledger, with_a1_rejected(), date("2026-02-10"))
  expect settle(edit ledger, sample_books(), date("2026-02-11")).adjustments
    == owed(acme: 40, bolt: 2.50)
}

test "correcting a price by a cent doesn't give more time to take a payment back" {
  var books = sample_books(), ledger = settled_on("2026-02-01")
  books.terms.partners["acme"].prices[date("2026-01-01")] = 40.01
  expect settle(edit ledger, books, date("2026-03-18")).adjustments == owed(acme: 0.01, bolt: 0)
  books.rejections.push(Rejection { lead: "A1", on: date("2026-04-30") })
  expect settle(edit ledger, books, date("2026-04-30")).adjustments == owed(acme: 0, bolt: 0)
}

test "a cap can be lowered until the payments are final" {
  var books = sample_books()
  books.terms.partners["bolt"].caps[month("2026-01")] = 0
  expect next_statement(books, "2026-02-21").adjustments == owed(acme: 0, bolt: -27.50)
  expect next_statement(books, "2026-02-22") fails CapTooLow { .. }
}

test "a settled inquiry can't be dropped, or given to another partner or time" {
  var books = sample_books()
  books.inquiries[2] = each(
    inquiry("B3", "bolt", "bob", "2026-01-20T09:00:00Z"),
    inquiry("B2", "acme", "bob", "2026-01-20T09:00:00Z"),
    inquiry("B2", "bolt", "bob", "2026-02-20T09:00:00Z"),
  )
  expect next_statement(books, "2026-03-01") fails AlteredInquiry { lead: "B2" }
}

test "a settlement can't be dated before the last" {
  expect next_statement(sample_books(), "2026-01-10") fails :before_last_settlement(_)
}

test "an exclusion period can be as long as an Int allows" {
  var books = sample_books()
  books.terms.exclusion_days = each(
    Exclusion.always(Int.max_value()),
    Exclusion.schedule(Map.of_pairs([(date("2026-01-01"), Int.max_value())])),
  )
  books.inquiries.push(inquiry("A2", "acme", "ann", "9000-01-01T00:00:00Z"))
  expect next_statement(books, "9000-01-01").changes["A2"].now.verdict == :duplicate("A1")
}

// What becomes of Ann's second inquiry, if her first came at 09:00 on January 1.
fn second_verdict(received: Str) -> Verdict {
  inquiries: List<Inquiry> = [
    inquiry("A1", "acme", "ann", "2026-01-01T09:00:00Z"),
    inquiry("A2", "acme", "ann", received),
  ]
  books = Books { ..sample_books(), inquiries }
  preview(Ledger.new(), books, date("2026-02-01")).changes["A2"].now.verdict
}

test "a period of 30 days lasts 720 hours, to the microsecond" {
  expect second_verdict("2026-01-30T09:00:00Z") == :duplicate("A1")
  expect second_verdict("2026-01-31T08:59:59.999999Z") == :duplicate("A1")
  expect second_verdict("2026-01-31T09:00:00Z") == :payable
}

test "a duplicate of a lead that's rejected becomes a duplicate of the next" {
  var books = with_a1_rejected(), ledger = Ledger.new()
  books.inquiries.push(inquiry("A2", "acme", "ann", "2026-01-09T09:00:00Z"))
  _ = settle(edit ledger, books, date("2026-02-01"))
  change = settle(edit ledger, books, date("2026-02-10")).changes["A2"]
  expect change.was == Standing { verdict: :duplicate("A1") }
  expect change.now == Standing { verdict: :duplicate("B1") }
  expect ledger.entries["A2"].standing == change.now
}

test "a duplicate from before a new period may later name a final payment that it brought about" {
  var books = sample_books(), ledger = Ledger.new()
  books.inquiries = [inquiry("A3", "acme", "ann", "2026-02-20T09:00:00Z")]
  _ = settle(edit ledger, books, date("2026-03-01"))
  books.inquiries.push(inquiry("A1", "acme", "ann", "2026-01-25T09:00:00Z"))
  books.inquiries.push(inquiry("A2", "acme", "ann", "2026-02-02T09:00:00Z"))
  _ = settle(edit ledger, books, date("2026-05-01"))
  expect ledger.entries["A1"].standing == Standing { verdict: :duplicate("A3") }

  lengths: Map<Date, ExclusionDays> =
    Map.of_pairs([(date("2026-01-01"), 30), (date("2026-02-01"), 7)])
  books.terms.exclusion_days = :schedule(lengths)
  expect settle(edit ledger, books, date("2026-05-02")).changes.keys() == ["A2"]
  expect settle(edit ledger, books, date("2026-07-01")).changes["A1"].now
    == Standing { verdict: :duplicate("A2") }
}

fn extended(books: Books, lead: LeadId, until: Str) -> Books {
  Books { ..books, extensions: [extension(lead, until, on: "2026-01-28")] }
}

test "a new payment gets the later of its usual deadline and its extension" {
  (until, deadline) = each(("2026-03-17", "2026-03-18"), ("2026-03-19", "2026-03-19"))
  statement = preview(Ledger.new(), extended(sample_books(), "A1", until), date("2026-02-01"))
  expect statement.changes["A1"].now == payable(40, deadline)
}

test "an extension moves a deadline up to its last day, and moves no money" {
  statement = next_statement(extended(sample_books(), "A1", "2026-03-19"), "2026-03-18")
  expect statement.changes.keys() == ["A1"] and statement.adjustments == owed(acme: 0, bolt: 0)
  expect statement.changes["A1"].was == payable(40, deadline: "2026-03-18")
  expect statement.changes["A1"].now == payable(40, deadline: "2026-03-19")
}

test "an extension never shortens a deadline" {
  books = extended(sample_books(), "A1", each("0000-01-01", "2026-03-17", "2026-03-18"))
  expect next_statement(books, "2026-02-10").changes.is_empty()
}

test "an extension doesn't reopen a payment past dispute, even if it was agreed in time" {
  books = extended(sample_books(), "A1", "9999-12-31")
  expect next_statement(books, "2026-03-19").changes.is_empty()
  statement = next_statement(extended(with_a1_rejected(), "A1", "9999-12-31"), "2026-03-19")
  expect statement.changes["A1"].now.payment == settled_on("2026-02-01").payment_for("A1")
}

test "an earlier date can't extend a payment whose deadline has passed" {
  var ledger = settled_on("2026-02-01")
  books = extended(sample_books(), "A1", "2026-04-30")
  expect settle(edit ledger, books, date("2026-03-18"), date("2026-03-19")) fails DisputeEnded {
    lead: "A1",
  }

  expect ledger == settled_on("2026-02-01")
}

test "an extension waits while its lead is unpaid, and isn't shared with its prospect's others" {
  expect next_statement(extended(sample_books(), "B1", "2026-06-30"), "2026-02-10").changes
    .is_empty()
  (lead, deadline) = each(("B1", "2026-06-30"), ("A1", "2026-03-02"))
  statement = next_statement(extended(with_a1_rejected(), lead, "2026-06-30"), "2026-02-10")
  expect statement.changes["A1"].now == Standing { verdict: :rejected }
  expect statement.changes["B1"].now == payable(25, deadline)
}

test "time that was given outlasts its row, but not its payment" {
  var ledger = settled_on("2026-02-01")
  _ = settle(edit ledger, extended(sample_books(), "A1", "2026-06-30"), date("2026-02-10"))
  books = each(sample_books(), extended(sample_books(), "A1", "2026-04-30"))
  expect settle(edit ledger, books, date("2026-04-01")).changes.is_empty()
  expect preview(ledger, with_a1_rejected(), date("2026-07-01")).adjustments["acme"] == 0
  expect preview(ledger, with_a1_rejected(), date("2026-06-30")).adjustments["acme"] == -40
  _ = settle(edit ledger, with_a1_rejected(), date("2026-04-01"))
  expect settle(edit ledger, books, date("2026-04-01")).changes["A1"].now
    == payable(40, deadline: "2026-05-16")
}
