// Statements, payouts, refunds and accounts as text for people to read.
pub module

import time
import unicode { Align }
import ./account { Account, Item }
import ./ledger { Ledger }
import ./replay { Standing }
import ./statement { Statement }
import ./terms { Money }
import ./transfer { Cents, Payout, Refund }

pub fn report(statement: Statement) -> Text {
  "Settlement of {statement.day}\n\n{changes_table(statement)}\n{adjustments_table(statement)}"
}

fn changes_table(statement: Statement) -> Text {
  if statement.changes.is_empty() { return "No lead has changed.\n" }
  var rows: List<List<Text>> = [["Lead", "Partner", "Received", "Amount", "Was", "Now"]]
  for id, change in statement.changes {
    was = if change.was is some(standing) { describe(standing) } else { "new" }
    received = "{time.date(change.received)}"
    rows.push([id, change.partner, received, signed(change.amount()), was, describe(change.now)])
  }

  line_up(rows, [:left, :left, :left, :right])
}

fn adjustments_table(statement: Statement) -> Text {
  var rows: List<List<Text>> = [["Partner", "Adjustment"]]
  for partner, amount in statement.adjustments { rows.push([partner, signed(amount)]) }
  line_up(rows, [:left, :right])
}

pub fn report_payout(payout: Payout, is_dry_run: Bool = false) -> Text {
  var rows: List<List<Text>> = [["Partner", "Earned", "Paid", "Held", "Payout", "Balance"]]
  for partner, row in payout.rows {
    rows.push([
      partner,
      "{row.earned}",
      "{row.paid}",
      "{row.held}",
      "{row.amount}",
      "{row.balance}",
    ])
  }

  remark = if is_dry_run { " (dry run)" } else { "" }
  "Payout of {payout.day}{remark}\n\n"
    + line_up(rows, [:left, :right, :right, :right, :right, :right])
}

pub fn report_refund(refund: Refund) -> Text {
  safe_line("Refund of {refund.day}: {refund.amount} from {refund.partner}")
}

// All that's been recorded, in order, as it was first reported.
pub fn report_history(ledger: Ledger) -> Text {
  var reports = List<Text>()
  for at, statement in ledger.statements {
    reports.push(report(statement))
    for transfer in ledger.transfers[at] {
      match transfer {
        :by_hand(_) => {}
        :payout(payout) => reports.push(report_payout(payout))
        :refund(refund) => reports.push(report_refund(refund))
      }
    }
  }

  reports.join("\n")
}

pub fn report_account(account: Account) -> Text {
  var rows: List<List<Text>> = [["Date", "Lead", "Amount", "Balance", "Note"]]
  for line in account.lines {
    lead = if line.item is :lead(id, _) { id } else { "" }
    sign = if line.amount > 0 { "+" } else { "" }
    amount = if line.item is :brought_forward { "" } else { "{sign}{money_text(line.amount)}" }
    rows.push(["{line.day}", lead, amount, money_text(line.balance), note(line.item)])
  }

  safe_line("Account of {account.partner}") + "\n" + line_up(rows, [:left, :left, :right, :right])
}

fn note(item: Item) -> Text {
  match item {
    :lead(_, now) => describe(now)
    :by_hand => "paid by hand"
    :payout => "payout"
    :refund => "refund"
    :brought_forward => "brought forward"
  }
}

// As Money would print it.
fn money_text(cents: Cents) -> Text {
  sign = if cents < 0 { "-" } else { "" }
  "{sign}{(cents / 100).abs()}.{Int(cents % 100).abs().zero_pad(2)}"
}

// As in a table, a name in the line can't forge another or control the terminal.
fn safe_line(line: Text) -> Text { unicode.format_table([[line]], []) }

// In bytes. If every row were padded to a longer cell, one huge name could fill the memory.
const widest_aligned_cell = 100

// A row with a very long cell is written on its own, and so are the rows before and after it.
fn line_up(rows: [List<Text>], alignments: [Align]) -> Text {
  var text = "", start = 0
  for at, row in rows {
    if row.all(cell => cell.size <= widest_aligned_cell) { continue }
    text += unicode.format_table(rows[start..at], alignments)
    text += unicode.format_table(rows[at..=at], alignments)
    start = at + 1
  }

  text + unicode.format_table(rows[start..], alignments)
}

fn describe(standing: Standing) -> Text {
  verdict = match standing.verdict {
    :payable => "payable"
    :rejected => "rejected"
    :duplicate(of) => "duplicate of {of}"
    :over_cap => "over the cap"
  }

  payment = standing.payment else return verdict
  if standing.verdict is :payable {
    "paid, deadline {payment.deadline}"
  } else {
    "{verdict}, but past dispute"
  }
}

fn signed(amount: Money) -> Text {
  if amount > 0 { "+{amount}" } else { "{amount}" }
}
