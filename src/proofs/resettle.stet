// Carries what the replay claims of its lists over to the books and the ledger.
part of resettle

spec fn is_entry_for(entry: Entry, lead: Lead) -> Bool {
  entry.partner == lead.counts_toward.partner and entry.received == lead.received
}

spec fn has_leads_for(entries: Entries, leads: [Lead]) -> Bool {
  every id, entry in entries {
    any lead in leads { lead.id == id and is_entry_for(entry, lead) }
  }
}

// The entries are just these leads, with these standings.
spec fn has_entries_for(entries: Entries, leads: [Lead], standings: [Standing]) -> Bool {
  standings.size == leads.size and has_leads_for(entries, leads) and every i, lead in leads {
    entries.get(lead.id) is some(entry)
      and is_entry_for(entry, lead)
      and entry.standing == standings[i]
  }
}

// A lead has a change just if its standing is new.
spec fn is_change_for(found: Change?, before: Entries, lead: Lead, now: Standing) -> Bool {
  was = before.get(lead.id)?.standing
  change = found else return was == now
  was != now
    and change.was == was
    and change.now == now
    and change.partner == lead.counts_toward.partner
    and change.received == lead.received
}

// What one settlement starts from, what it hands to the replay, and what it ends with.
spec data Run {
  books: Books,
  day: Date,
  before: Entries,
  leads: [Lead],
  caps: Caps,
  standings: [Standing],
  after: Entries,
}

// The replay's input is what the books and the ledger say, and `after` holds the standings.
spec fn Run.is_faithful(self) -> Bool {
  is_in_order(@leads)
    and @books.agrees_with(@leads, @day)
    and has_leads_for(@before, @leads)
    and every lead in @leads { lead.paid == @before.get(lead.id)?.standing.payment }
    and @books.agrees_with_caps(@caps, @leads)
    and has_entries_for(@after, @leads, @standings)
}

proof fn replay_keeps_rules(run: Run) {
  require run.is_faithful()
  require replay(run.leads, run.caps, run.day) returns found and found == run.standings

  claim rules.all_hold(run.books, run.before, run.after, run.day)

  pays_once(run)
  keeps_caps(run)
  gives_true_verdicts(run)
  takes_leads_in_order(run)
}

// The rules and the replay mean the same by a final payment, and by one period.
proof fn definitions_agree(run: Run) {
  require run.is_faithful()

  claim rules.matches_books(run.books, run.after, run.day)
  claim every lead in run.leads {
    rules.is_final(run.before, lead.id, run.day) == lead.is_final(run.day)
  }

  claim every i, a in run.leads {
    every j, b in run.leads {
      rules.are_in_one_period(run.books, run.after, a.id, b.id, run.day)
        == (i != j and share_period(a, b))
    }
  }
}

proof fn pays_once(run: Run) {
  require run.is_faithful()
  require replay(run.leads, run.caps, run.day) returns found and found == run.standings

  claim rules.pays_once_per_period(run.books, run.before, run.after, run.day)

  definitions_agree(run)
}

proof fn keeps_caps(run: Run) {
  require run.is_faithful()
  require replay(run.leads, run.caps, run.day) returns found and found == run.standings

  claim rules.keeps_caps(run.books, run.after)

  prove every partner: PartnerId {
    every month: YearMonth {
      if facts.cap_for(run.books, partner, month) is some(cap) {
        rules.paid_count(run.after, partner, month) <= cap
      }
    }
  } by {
    paid_counts_agree(run, PartnerMonth { partner, month })
    prove run.leads.any(lead => lead.counts_toward == PartnerMonth { partner, month })
      or payment_count(run.leads, run.standings, PartnerMonth { partner, month }) == 0
  }
}

proof fn gives_true_verdicts(run: Run) {
  require run.is_faithful()
  require replay(run.leads, run.caps, run.day) returns found and found == run.standings

  claim rules.has_true_verdicts(run.books, run.before, run.after, run.day)

  definitions_agree(run)
  prove every i, lead in run.leads {
    rules.has_true_verdict(run.books, run.before, run.after, lead.id, run.day)
  } by {
    paid_counts_agree(run, lead.counts_toward)
    cases run.standings[i].verdict
  }
}

proof fn takes_leads_in_order(run: Run) {
  require run.is_faithful()
  require replay(run.leads, run.caps, run.day) returns found and found == run.standings

  claim rules.counts_only_first_leads(run.books, run.before, run.after, run.day)
  claim rules.fills_caps_in_order(run.before, run.after, run.day)

  definitions_agree(run)
}

proof fn paid_counts_agree(run: Run, month: PartnerMonth) {
  require run.is_faithful()

  claim rules.paid_count(run.after, month.partner, month.month)
    == payment_count(run.leads, run.standings, month)

  count_by_leads(
    run.after,
    run.leads,
    entry => rules.is_paid(entry) and rules.counts_toward(entry, month.partner, month.month),
  )
}

proof fn settled_leads_agree(books: Books, before: Entries, leads: [Lead], day: Date) {
  require facts.has_no_repeated_lead(books) and books.agrees_with(leads, day)

  claim has_leads_for(before, leads) == rules.is_in_books(books, before, day)
}

// The replay refuses just the caps that the rules say are too low.
proof fn refusals_agree(books: Books, before: Entries, leads: [Lead], caps: Caps, day: Date) {
  require books.agrees_with(leads, day) and books.agrees_with_caps(caps, leads)
  require has_leads_for(before, leads)
  require every lead in leads { lead.paid == before.get(lead.id)?.standing.payment }

  claim rules.final_payments_fit_caps(books, before, day)
    == every month, cap in caps { final_count(leads, month, day) <= cap }

  prove every month: PartnerMonth {
    rules.final_count(before, month.partner, month.month, day) == final_count(leads, month, day)
  } by {
    count_by_leads(
      before,
      leads,
      entry => rules.is_past_dispute(entry, day)
        and rules.counts_toward(entry, month.partner, month.month),
    )
  }

  prove every partner: PartnerId {
    every month: YearMonth {
      key = PartnerMonth { partner, month }
      rules.final_count(before, partner, month, day) == final_count(leads, key, day)
        and (leads.any(lead => lead.counts_toward == key) or final_count(leads, key, day) == 0)
    }
  }
}

// Counting the entries is the same as counting their leads, since each has just one.
proof fn count_by_leads(entries: Entries, leads: [Lead], is_counted: fn(Entry) -> Bool) {
  require leads.all_distinct(lead => lead.id) and has_leads_for(entries, leads)

  claim entries.values().count(is_counted)
    == leads.count(lead => entries.get(lead.id) is some(entry) and is_counted(entry))

  counted_entries = entries.entry_list().filter(item => is_counted(item.value))
  counted_leads = leads.filter(lead => entries.get(lead.id) is some(entry) and is_counted(entry))
  (keys, ids) = (counted_entries.map(item => item.key), counted_leads.map(lead => lead.id))
  prove every lead in leads {
    if entries.get(lead.id) is some(entry) and is_counted(entry) { ids.has(lead.id) }
  }

  prove every item in entries.entry_list() {
    if is_counted(item.value) { keys.has(item.key) }
  }

  pigeonhole(keys, key => key, ids)
  pigeonhole(ids, id => id, keys)
}
