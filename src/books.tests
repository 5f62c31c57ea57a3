import ./samples { date, extension, inquiry, month, sample_books }

fn Books.unpaid_leads(self, day: Str) -> List<Lead> { @leads_on(date(day), _ => none) }

test "leads are put in order of time and then of id, and later ones wait" {
  var books = sample_books()
  books.inquiries.push(inquiry("A0", "acme", "cy", "2026-01-08T10:00:00+01:00"))
  books.inquiries.push(inquiry("A2", "acme", "di", "2026-01-19T23:59:59.999999Z"))
  expect books.unpaid_leads("2026-01-19").map(lead => lead.id) == ["A1", "A0", "B1", "A2"]
}

test "a lead has the price of its day, and a deadline that runs from the settlement" {
  expect sample_books().unpaid_leads("2026-02-01").map(lead => lead.offer) == [
    Payment { amount: 40, deadline: date("2026-03-18") },
    Payment { amount: 25, deadline: date("2026-02-21") },
    Payment { amount: 27.50, deadline: date("2026-02-21") },
  ]
}

test "months end in UTC, and only those with a cap are listed" {
  var books = sample_books()
  books.inquiries[2] = inquiry("B2", "bolt", "bob", "2026-01-31T20:00:00-05:00")
  expect books.caps_for(books.unpaid_leads("2026-02-01")) == Map.of_pairs([
    (PartnerMonth { partner: "bolt", month: month("2026-01") }, 1),
    (PartnerMonth { partner: "bolt", month: month("2026-02") }, 1),
  ])
}

test "a rejection counts from its date" {
  books = Books { ..sample_books(), rejections: [Rejection { lead: "B1", on: date("2026-02-10") }] }
  expect books.unpaid_leads("2026-02-09").map(lead => lead.is_rejected) == [false, false, false]
  expect books.unpaid_leads("2026-02-10").map(lead => lead.is_rejected) == [false, true, false]
}

test "a merge counts from its date, and joins all the leads of both prospects" {
  merge = Merge { lead: "B2", same_as: "B1", on: date("2026-02-10") }
  books = Books { ..sample_books(), merges: [merge] }
  expect books.unpaid_leads("2026-02-09").map(lead => lead.prospect) == [0, 0, 2]
  expect books.unpaid_leads("2026-02-10").map(lead => lead.prospect) == [0, 0, 0]
}

test "an extension counts from its date, and the latest until wins in any order" {
  rows: List<Extension> = [
    extension("B1", until: "2026-04-30", on: "2026-02-10"),
    extension("B1", until: "2026-03-31", on: "2026-02-11"),
    extension("B1", until: "2026-05-31", on: "2026-02-12"),
  ]
  books = Books { ..sample_books(), extensions: each(rows, rows.reversed()) }
  (day, until) = each(
    ("2026-02-09", none),
    ("2026-02-10", some(date("2026-04-30"))),
    ("2026-02-11", some(date("2026-04-30"))),
    ("2026-02-12", some(date("2026-05-31"))),
  )
  expect books.unpaid_leads(day).map(lead => lead.extended_to) == [none, until, none]
}

fn are_one_prospect(a: ProspectKey, b: ProspectKey) -> Bool {
  var books = sample_books()
  (books.inquiries[0].prospect, books.inquiries[1].prospect) = (a, b)
  leads = books.unpaid_leads("2026-02-01")
  leads[0].prospect == leads[1].prospect
}

test "keys are compared without the spaces and tabs around them, and addresses without case" {
  expect are_one_prospect(" \t003xA\t ", "003xA")
  expect are_one_prospect("\tAZ@EXAMPLE.COM", "az@example.com ")
  expect are_one_prospect("ZOé@example.com", "zoé@example.com")
}

test "any other difference between keys needs a merge" {
  (a, b) = each(
    ("003xA", "003xa"),
    ("003 xA", "003xA"),
    ("003xA\n", "003xA"),
    ("003xA\u{a0}", "003xA"),
    ("a.nn@example.com", "ann@example.com"),
    ("ann+web@example.com", "ann@example.com"),
    ("zoÉ@example.com", "zoé@example.com"),
  )
  expect not are_one_prospect(a, b)
}

fn leads_with(extra: Inquiry) -> List<Lead> {
  var books = sample_books()
  books.inquiries.push(extra)
  books.unpaid_leads("2026-02-01")
}

test "an inquiry that can't be settled is refused" {
  expect leads_with(inquiry("A1", "bolt", "cy", "2027-01-01T00:00:00Z")) fails :repeated_lead("A1")
  expect leads_with(inquiry("C1", "core", "cy", "2026-01-01T00:00:00Z")) fails :unknown_partner(
    "C1",
    "core",
  )
  expect leads_with(inquiry("A2", "acme", "cy", "2025-12-31T23:59:59Z")) fails :no_price(
    "A2",
    "acme",
  )
  expect sample_books().unpaid_leads("9999-12-01") fails :deadline_too_late("acme")
}

test "a review or an extension of a lead that doesn't exist is refused" {
  on = date("2026-03-01")
  books = each(
    Books { ..sample_books(), rejections: [Rejection { lead: "X", on }] },
    Books { ..sample_books(), merges: [Merge { lead: "X", same_as: "A1", on }] },
    Books { ..sample_books(), merges: [Merge { lead: "A1", same_as: "X", on }] },
    Books { ..sample_books(), extensions: [Extension { lead: "X", until: on, on }] },
  )
  expect books.unpaid_leads("2026-02-01") fails :unknown_lead("X")
}
