import ./samples { final, lead_on, month, paid, rejected, today }

const january = PartnerMonth { partner: "acme", month: time.YearMonth { year: 2026, month: 1 } }

// Only acme's January has a cap.
fn filled(leads: [Lead], cap: Count) -> List<Bool> {
  screenings = leads.map(lead => if lead.is_rejected { Screening.rejected } else { :first })
  fill_caps(leads, screenings, Map.of_pairs([(january, cap)]), today)
}

test "a month's places go to its earliest leads, even if a later one was paid" {
  expect filled([lead_on(0), lead_on(1), paid(lead_on(2))], cap: 2) == [true, true, false]
}

test "a cap leaves other months and other partners alone" {
  expect filled([lead_on(30), lead_on(30, partner: "bolt"), lead_on(31)], cap: 0)
    == [false, true, true]
}

test "a rejected lead frees its place, unless its payment is final" {
  expect filled([rejected(paid(lead_on(0))), lead_on(1)], cap: 1) == [false, true]
  expect filled([rejected(final(lead_on(0))), lead_on(1)], cap: 1) == [true, false]
}

test "an earlier lead can't push out a final payment" {
  expect filled([lead_on(0), lead_on(1), final(lead_on(2))], cap: 2) == [true, false, true]
}

test "a cap below the final payments is refused" {
  expect filled([final(lead_on(0)), final(lead_on(1))], cap: 1) fails CapTooLow { month: january }
}
