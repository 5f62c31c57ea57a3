// The rows of the books that a settlement passes over, which its statement wouldn't show.
pub module

import time { Date }
import ./books { Books, Extension }
import ./lead { LeadId }
import ./ledger { Ledger }

// One of the lists in the books, and the file that the command reads it from.
pub table Sheet | file_name: LogLine {
  inquiries     | "inquiries.csv"
  rejections    | "rejections.csv"
  merges        | "merges.csv"
  extensions    | "extensions.csv"
}

pub type Warning =
  // `count` rows wait for a later settlement, and `lead` is in the first with the latest date.
  | dated_ahead(sheet: Sheet, count: Size, latest: Date, lead: LeadId)
  // An extension of this lead would still be running, but its payment is already past dispute.
  | too_late(lead: LeadId, deadline: Date)

Warning is Shown {
  fn text(self) -> LogLine {
    match self {
      :dated_ahead(sheet, count, latest, lead) =>
        "{sheet.file_name}: {count} dated after this settlement, the latest {latest} (lead {lead})"
      :too_late(lead, deadline) =>
        "{Sheet.extensions.file_name}: too late for lead {lead}, whose deadline was {deadline}"
    }
  }
}

// Returns what to show beside the statement for `day`. The ledger may be from before that
// settlement or after it.
pub fn warnings(ledger: Ledger, books: Books, day: Date) -> List<Warning> {
  // No row waits without a word, and there's no false alarm.
  claim every sheet: Sheet {
    has_row_after(books, sheet, day)
      == any warning in result { warning is :dated_ahead(named, _, _, _) and named == sheet }
  }

  // Likewise for an extension that can no longer count.
  claim every id: LeadId {
    every deadline: Date {
      result.has(:too_late(id, deadline))
        == is_too_late(ledger, books.extensions, id, deadline, day)
    }
  }

  Sheet.all.filter_map(sheet => dated_ahead(books, sheet, day))
    + too_late(ledger, books.extensions, day)
}

spec fn has_row_after(books: Books, sheet: Sheet, day: Date) -> Bool {
  match sheet {
    :inquiries => any inquiry in books.inquiries { time.date(inquiry.received) > day }
    :rejections => any rejection in books.rejections { rejection.on > day }
    :merges => any merge in books.merges { merge.on > day }
    :extensions => any extension in books.extensions { extension.on > day }
  }
}

spec fn is_too_late(
  ledger: Ledger,
  extensions: [Extension],
  id: LeadId,
  deadline: Date,
  day: Date,
) -> Bool {
  ledger.entries.get(id)?.standing.payment?.deadline == deadline
    and deadline < day
    and any extension in extensions {
      extension.lead == id and extension.on <= day and extension.until >= day
    }
}

data Row { lead: Str, day: Date }

fn rows_of(books: Books, sheet: Sheet) -> List<Row> {
  match sheet {
    :inquiries => books.inquiries.map(row => Row { lead: row.lead, day: time.date(row.received) })
    :rejections => books.rejections.map(row => Row { lead: row.lead, day: row.on })
    :merges => books.merges.map(row => Row { lead: row.lead, day: row.on })
    :extensions => books.extensions.map(row => Row { lead: row.lead, day: row.on })
  }
}

fn dated_ahead(books: Books, sheet: Sheet, day: Date) -> Warning? {
  claim (result is not none) == has_row_after(books, sheet, day)
  claim if result is some(warning) { warning is :dated_ahead(named, _, _, _) and named == sheet }

  rows = rows_of(books, sheet)
  latest = try rows.max_by(row => row.day)
  if latest.day <= day { return none }
  :dated_ahead(sheet, rows.count(row => row.day > day), latest.day, latest.lead)
}

fn too_late(ledger: Ledger, extensions: [Extension], day: Date) -> List<Warning> {
  claim every warning in result { warning is :too_late(_, _) }
  claim every id: LeadId {
    every deadline: Date {
      result.has(:too_late(id, deadline)) == is_too_late(ledger, extensions, id, deadline, day)
    }
  }

  var deadlines = Map<LeadId, Date>()
  for done, extension in extensions {
    invariant every id: LeadId {
      every deadline: Date {
        (deadlines.get(id) == deadline)
          == is_too_late(ledger, extensions[..done], id, deadline, day)
      }
    }

    if extension.on <= day <= extension.until
        and ledger.payment_for(extension.lead) is some(payment)
        and payment.is_past_dispute(day) {
      deadlines[extension.lead] = payment.deadline
    }
  }

  deadlines.map((lead, deadline) => Warning.too_late(lead, deadline))
}
