// The rows of the books that a settlement passes over, which its statement wouldn't show.
pub module

import time { Date }
import ./books { Books, Extension }
import ./lead { LeadId }
import ./ledger { Ledger }

// One of the lists in the books.
pub table Sheet | file_name: LogLine {
  inquiries     | "inquiries.csv"
  rejections    | "rejections.csv"
  merges        | "merges.csv"
  extensions    | "extensions.csv"
}

pub type Warning =
  // `count` rows wait for a later settlement, and `lead` is in the first with the latest date.
  | dated_ahead(sheet: Sheet, count: Size, latest: Date, lead: LeadId)
  // An extension of this lead would still be running, but its payment is already past dispute.
  | too_late(lead: LeadId, deadline: Date)

Warning is Shown {
  fn text(self) -> LogLine {
    match self {
      :dated_ahead(sheet, count, latest, lead) =>
        "{sheet.file_name}: {count} dated after this settlement, the latest {latest} (lead {lead})"
      :too_late(lead, deadline) =>
        "extensions.csv: too late for lead {lead}, whose deadline was {deadline}"
    }
  }
}

// Returns what to show beside the statement for `day`. The ledger may be from before that
// settlement or after it.
pub fn warnings(ledger: Ledger, books: Books, day: Date) -> List<Warning> {
  Sheet.all.filter_map(sheet => dated_ahead(sheet, rows_of(books, sheet), day))
    + too_late(ledger, books.extensions, day)
}

data Row { lead: Str, day: Date }

fn rows_of(books: Books, sheet: Sheet) -> List<Row> {
  match sheet {
    :inquiries => books.inquiries.map(row => Row { lead: row.lead, day: time.date(row.received) })
    :rejections => books.rejections.map(row => Row { lead: row.lead, day: row.on })
    :merges => books.merges.map(row => Row { lead: row.lead, day: row.on })
    :extensions => books.extensions.map(row => Row { lead: row.lead, day: row.on })
  }
}

fn dated_ahead(sheet: Sheet, rows: [Row], day: Date) -> Warning? {
  latest = try rows.max_by(row => row.day)
  if latest.day <= day { return none }
  :dated_ahead(sheet, rows.count(row => row.day > day), latest.day, latest.lead)
}

fn too_late(ledger: Ledger, extensions: [Extension], day: Date) -> List<Warning> {
  var deadlines = Map<LeadId, Date>()
  for extension in extensions {
    if extension.on <= day <= extension.until
        and ledger.payment_for(extension.lead) is some(payment)
        and payment.is_past_dispute(day) {
      deadlines[extension.lead] = payment.deadline
    }
  }

  deadlines.map((lead, deadline) => Warning.too_late(lead, deadline))
}
