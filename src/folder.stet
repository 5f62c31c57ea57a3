// The folder in which the command finds the books.
import csv { Csv }
import io
import json
import ./books { Books, Inquiry, Merge, Rejection }
import ./terms { Terms }

pub data BadFile { name: Text, reason: Text }

// Every file has to be there, since taking a misnamed one as empty would pay for rejected leads.
pub fn read_books(folder: Path) -> Books {
  Books {
    terms: json.decode_strict<Terms>(io.read("{folder}/terms.json")) catch json.Error(e) {
      fail BadFile { name: "terms.json", reason: "{e}" }
    },
    inquiries: read_rows<Inquiry>(folder, "inquiries.csv"),
    rejections: read_rows<Rejection>(folder, "rejections.csv"),
    merges: read_rows<Merge>(folder, "merges.csv"),
  }
}

fn read_rows<T: Csv + Owned>(folder: Path, name: Str) -> List<T> {
  text = io.read_text("{folder}/{name}")
  csv.decode<T>(text, ',') catch e { fail BadFile { name, reason: "{e}" } }
}
