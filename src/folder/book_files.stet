// Reads the books from their files.
import csv { Csv }
import io
import json
import time { Date }
import ../books { Books, Extension, Inquiry, Merge, Rejection }
import ../terms { Terms }
import ../warnings { Sheet }
import ./bad_file { BadFile }

// Every file but extensions.csv has to be there, since taking a misnamed one as empty would pay for
// rejected leads.
pub fn read_books(folder: Path) -> Books {
  Books {
    terms: read_terms(folder),
    inquiries: read_rows<Inquiry>(folder, :inquiries),
    rejections: read_rows<Rejection>(folder, :rejections),
    merges: read_rows<Merge>(folder, :merges),
    extensions: read_extensions(folder),
  }
}

// A link that leads nowhere exists, so it's reported as a file that can't be read.
fn read_extensions(folder: Path) -> List<Extension> {
  if not io.exists("{folder}/{Sheet.extensions.file_name}") { return [] }
  read_rows<Extension>(folder, :extensions)
}

pub fn read_terms(folder: Path) -> Terms {
  json.decode_strict<Terms>(io.read("{folder}/terms.json")) catch json.Error(e) {
    fail BadFile { name: "terms.json", reason: "{e}" }
  }
}

fn read_rows<T: Csv + Owned>(folder: Path, sheet: Sheet) -> List<T> {
  name = "{sheet.file_name}"
  text = io.read_text("{folder}/{name}")
  header = csv.named_reader(text, ',') catch e { fail BadFile { name, reason: "{e}" } }

  // A row that's joined to the header would pass for extra columns, but every row has a date.
  if header.names.first_where(column => has_date(column)) is some(column) {
    reason: LogLine =
      "the column name {column} has a date in it, so the header may lack a line ending"
    fail BadFile { name, reason: "{reason}" }
  }

  csv.decode<T>(text, ',') catch e { fail BadFile { name, reason: "{e}" } }
}

const date_size = "2027-01-05".size

fn has_date(text: [u8]) -> Bool {
  for end in date_size..=text.size {
    if Date.parse(text[end - date_size..end]) is not none { return true }
  }

  false
}
