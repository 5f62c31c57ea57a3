import ./samples { payable }

// A lead whose payment goes from one amount to another, where none is no payment.
fn change(partner: PartnerId, was: Price?, now: Price?) -> Change {
  Change {
    partner,
    received: Moment.epoch(),
    was: was.map(amount => payable(amount, "2026-03-01")),
    now: now.map(amount => payable(amount, "2026-04-01")) else Standing { verdict: :rejected },
  }
}

test "an adjustment is what's newly paid, less what's taken back" {
  changes: Map<LeadId, Change> = Map.of_pairs([
    ("lost", change("acme", was: 40, now: none)),
    ("gained", change("bolt", was: none, now: 25)),
    ("repriced", change("acme", was: 40, now: 42.50)),
  ])
  expect add_up(["acme", "idle"], changes)
    == Map.of_pairs([("acme", -37.50), ("bolt", 25.00), ("idle", 0.00)])
}

test "an adjustment that doesn't fit is refused" {
  changes: Map<LeadId, Change> = Map.of_pairs([
    ("huge", change("acme", was: none, now: Money.units(Int.max_value()))),
    ("cent", change("acme", was: none, now: 0.01)),
  ])
  expect add_up([], changes) fails TooLarge { partner: "acme" }
}

test "an adjustment that fits isn't refused for a total along the way" {
  most = Money.units(Int.max_value())
  changes: Map<LeadId, Change> = Map.of_pairs([
    ("huge", change("acme", was: none, now: most)),
    ("gained", change("acme", was: none, now: 0.01)),
    ("lost", change("acme", was: 0.01, now: none)),
  ])
  expect add_up([], changes)["acme"] == most
}
