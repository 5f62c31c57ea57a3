import ./samples { date, final, lead_on, paid, rejected, today }

// Acme is paid for one lead in January, and bolt for one too.
fn replayed(leads: [Lead]) -> List<Standing> {
  month = date("2026-01-01").year_month()
  caps: Caps = Map.of_pairs([
    (PartnerMonth { partner: "acme", month }, 1),
    (PartnerMonth { partner: "bolt", month }, 1),
  ])
  replay(leads, caps, today)
}

fn verdicts(leads: [Lead]) -> List<Verdict> { replayed(leads).map(standing => standing.verdict) }

test "a rejection pays another partner's duplicate, which pushes its next lead over the cap" {
  bogus = paid(lead_on(0))
  others = [lead_on(1, partner: "bolt"), paid(lead_on(2, prospect: 1, partner: "bolt"))]
  expect verdicts([bogus, others[0], others[1]]) == [:payable, :duplicate(bogus.id), :payable]
  expect replayed([rejected(bogus), others[0], others[1]]) == [
    Standing { verdict: :rejected },
    Standing { verdict: :payable, payment: others[0].offer },
    Standing { verdict: :over_cap },
  ]
}

test "a first lead that's over the cap still makes the next a duplicate" {
  expect verdicts([lead_on(0, prospect: 1), lead_on(1), lead_on(2, partner: "bolt")])
    == [:payable, :over_cap, :duplicate(lead_on(1).id)]
}

test "a rejection that comes too late leaves the payment" {
  lead = rejected(final(lead_on(0)))
  expect replayed([lead]) == [Standing { verdict: :rejected, payment: lead.paid }]
}

test "a payment that stands keeps its deadline" {
  lead = paid(lead_on(0))
  expect replayed([lead])[0].payment == lead.paid
}

test "a corrected price changes a payment's amount, and only until its deadline" {
  offer = Payment { amount: 35, deadline: date("2026-07-01") }
  lead = Lead { ..lead_on(0), offer }
  expect replayed([paid(lead)])[0].payment == Payment { amount: 35, deadline: today }
  expect replayed([final(lead)])[0].payment == final(lead).paid
}
