#!/bin/sh
# Adds the library to another project, and uses it there as README.md says to.
set -eu

stet new app tool empty > /dev/null
library=$(cd "$(dirname "$0")/../src" && pwd)
cd app
stet add "$library" sales/resettle

cat > src/sample.stet <<'END'
import time { Date }
import sales/resettle/books { Books, Inquiry }
import sales/resettle/terms { Contract, Terms }

pub const day = Date { year: 2026, month: 1, day: 5 }

// Acme has one lead, which comes on that day.
pub fn sample_books() -> Books {
  contract = Contract { dispute_days: 45, prices: Map.of_pairs([(day, 40)]) }
  Books {
    terms: Terms { exclusion_days: :always(30), partners: Map.of_pairs([("acme", contract)]) },
    inquiries: [
      Inquiry { lead: "A1", partner: "acme", prospect: "ann", received: day.start_of_day() },
    ],
  }
}
END

# A caller can settle, pay out, record a refund and print an account.
cat > src/main.stet <<'END'
import sales/resettle { settle }
import sales/resettle/account { account }
import sales/resettle/books { Rejection }
import sales/resettle/ledger { Ledger }
import sales/resettle/payouts { pay_out, refund }
import sales/resettle/report { report_account }
import ./sample { day, sample_books }

fn main() {
  var books = sample_books(), ledger = Ledger.new()
  paid = settle(edit ledger, books, day)
  payout = pay_out(edit ledger, books.terms)
  books.rejections.push(Rejection { lead: "A1", on: day })
  taken_back = settle(edit ledger, books, day)
  Console.print("{paid.adjustments["acme"]} {taken_back.adjustments["acme"]}")
  _ = refund(edit ledger, "acme", 15)
  Console.print("{payout.rows["acme"].amount} {ledger.paid_to("acme")}")
  Console.print(report_account(account(ledger, "acme")))
}
END
stet run src/main.stet > printed
test "$(head -n 1 printed)" = "40.00 -40.00"
grep -qx '40.00 2500' printed
grep -qx '2026-01-05  *+15.00  *-25.00  refund' printed

# A caller can extend a lead. Its match names each refusal, so a new one would break it.
cat > src/main.stet <<'END'
import time { Date }
import sales/resettle { preview }
import sales/resettle/books { BooksError, Extension }
import sales/resettle/ledger { Ledger }
import sales/resettle/report { report }
import ./sample { day, sample_books }

fn subject(error: BooksError) -> Text {
  match error {
    :repeated_lead(id) | :unknown_lead(id) | :no_period(id) => id
    :unknown_partner(_, partner) | :no_price(_, partner) | :deadline_too_late(partner) => partner
  }
}

fn main() {
  var books = sample_books()
  until = Date { year: 2026, month: 6, day: 30 }
  books.extensions.push(Extension { lead: "A1", until, on: day })
  Console.print(report(preview(Ledger.new(), books, day)))
  books.extensions.push(Extension { lead: "Z9", until, on: day })
  _ = preview(Ledger.new(), books, day) catch BooksError(error) {
    Console.print("refused {subject(error)}")
  }
}
END
stet run src/main.stet > printed
grep -q '^A1 .* paid, deadline 2026-06-30$' printed
grep -qx 'refused Z9' printed

# A caller can get the warnings, as data or as text.
cat > src/main.stet <<'END'
import time { Date }
import sales/resettle { settle }
import sales/resettle/books { Extension, Rejection }
import sales/resettle/ledger { Ledger }
import sales/resettle/warnings { warnings }
import ./sample { day, sample_books }

fn main() {
  var books = sample_books(), ledger = Ledger.new()
  _ = settle(edit ledger, books, day)
  later = Date { year: 2026, month: 6, day: 30 }
  books.rejections.push(Rejection { lead: "A1", on: Date { year: 2072, month: 1, day: 5 } })
  books.extensions.push(Extension { lead: "A1", until: later, on: day })
  for warning in warnings(ledger, books, later) {
    match warning {
      :dated_ahead(_, _, _, _) => Console.print("{warning}")
      :too_late(lead, deadline) => Console.print("{lead} ended {deadline}")
    }
  }
}
END
stet run src/main.stet > printed
grep -qxF 'rejections.csv: 1 dated after this settlement, the latest 2072-01-05 (lead A1)' printed
grep -qx 'A1 ended 2026-02-19' printed

# A caller's claims can still use the old name of `cents_earned`.
cat > src/main.stet <<'END'
import sales/resettle/ledger { Ledger, cents_adjusted, cents_paid }
import sales/resettle/terms { PartnerId }

proof fn adds_up(ledger: Ledger, partner: PartnerId) {
  claim cents_paid(ledger.entries, partner)
    == ledger.statements.sum(issued => cents_adjusted(issued, partner))
}

fn main() {}
END
stet prove adds_up

# Only `settle` holds a statement to the books, so a caller can't record one that it previewed.
cat > src/main.stet <<'END'
import time { Date }
import sales/resettle { preview }
import sales/resettle/books { Books }
import sales/resettle/ledger { Ledger }
import sales/resettle/terms { Terms }

fn main() {
  books = Books { terms: Terms { exclusion_days: :always(30), partners: Map() }, inquiries: [] }
  var ledger = Ledger.new()
  statement = preview(ledger, books, Date { year: 2026, month: 1, day: 5 })
  ledger.record(statement)
}
END
if stet check > out 2>&1; then echo "a caller can record its own statement"; exit 1; fi
grep -q 'record.*internal' out
