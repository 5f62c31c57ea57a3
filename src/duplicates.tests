import ./samples { final, lead_on, paid, rejected, today }

fn screened(leads: [Lead]) -> List<Screening> { screen(leads, today) }

expect screened([]) == []

test "only a prospect's first lead counts, whichever partner sent it" {
  expect screened([lead_on(0), lead_on(0, prospect: 1), lead_on(0, partner: "bolt")])
    == [:first, :first, :duplicate(0)]
}

test "a period ends exactly 30 days after it began, and duplicates don't lengthen it" {
  last_instant = Lead { ..lead_on(30), received: lead_on(30).received - 1us }
  expect screened([lead_on(0), last_instant, lead_on(30), lead_on(59)])
    == [:first, :duplicate(0), :first, :duplicate(2)]
}

test "a rejection moves the start of each later period" {
  expect screened([paid(lead_on(0)), lead_on(20), paid(lead_on(40)), lead_on(60)])
    == [:first, :duplicate(0), :first, :duplicate(2)]
  expect screened([rejected(paid(lead_on(0))), lead_on(20), paid(lead_on(40)), lead_on(60)])
    == [:rejected, :first, :duplicate(1), :first]
}

test "a final payment shuts out leads on both sides, even once it's rejected" {
  expect screened([lead_on(0), lead_on(1), rejected(final(lead_on(30))), lead_on(59)])
    == [:first, :duplicate(0), :rejected, :duplicate(2)]
  expect screened([paid(lead_on(1)), rejected(final(lead_on(30))), lead_on(60)])
    == [:duplicate(1), :rejected, :first]
}

test "of two final payments in a period, the later is a duplicate that still shuts out others" {
  expect screened([final(lead_on(0)), final(lead_on(20)), lead_on(40)])
    == [:first, :duplicate(0), :duplicate(1)]
}

fn lasting(days: Int, lead: Lead) -> Lead { Lead { ..lead, period: 24h * days } }

test "the earlier lead's length decides whether two share a period" {
  expect screened([lead_on(0), lasting(7, lead_on(29))]) == [:first, :duplicate(0)]
  expect screened([lasting(7, lead_on(0)), lead_on(7)]) == [:first, :first]
  expect screened([lead_on(0), final(lasting(7, lead_on(29)))]) == [:duplicate(1), :first]
  expect screened([lasting(7, lead_on(0)), final(lead_on(7))]) == [:first, :first]
}

test "a long period still holds after a shorter one inside it has ended" {
  short = final(lasting(7, lead_on(10)))
  expect screened([final(lead_on(0)), short, lead_on(16), lead_on(17), lead_on(30)])
    == [:first, :duplicate(0), :duplicate(1), :duplicate(0), :first]
}
