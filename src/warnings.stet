// The rows of the books that a settlement passes over, which its statement wouldn't show.
pub module

import time { Date }
import ./books { Books }
import ./lead { LeadId }

// One of the lists in the books.
pub table Sheet | file_name: LogLine {
  inquiries     | "inquiries.csv"
  rejections    | "rejections.csv"
  merges        | "merges.csv"
  extensions    | "extensions.csv"
}

pub type Warning =
  // `count` rows wait for a later settlement, and `lead` is in the first with the latest date.
  | dated_ahead(sheet: Sheet, count: Size, latest: Date, lead: LeadId)

Warning is Shown {
  fn text(self) -> LogLine {
    match self {
      :dated_ahead(sheet, count, latest, lead) =>
        "{sheet.file_name}: {count} dated after this settlement, the latest {latest} (lead {lead})"
    }
  }
}

// Returns what to show beside the statement for `day`.
pub fn warnings(books: Books, day: Date) -> List<Warning> {
  Sheet.all.filter_map(sheet => dated_ahead(sheet, rows_of(books, sheet), day))
}

data Row { lead: Str, day: Date }

fn rows_of(books: Books, sheet: Sheet) -> List<Row> {
  match sheet {
    :inquiries => books.inquiries.map(row => Row { lead: row.lead, day: time.date(row.received) })
    :rejections => books.rejections.map(row => Row { lead: row.lead, day: row.on })
    :merges => books.merges.map(row => Row { lead: row.lead, day: row.on })
    :extensions => books.extensions.map(row => Row { lead: row.lead, day: row.on })
  }
}

fn dated_ahead(sheet: Sheet, rows: [Row], day: Date) -> Warning? {
  latest = try rows.max_by(row => row.day)
  if latest.day <= day { return none }
  :dated_ahead(sheet, rows.count(row => row.day > day), latest.day, latest.lead)
}
