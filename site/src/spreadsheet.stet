// Reads and writes a bridge's looks as CSV, in columns called Date, Birds, Bats and Note.
import csv
import time { Date }
import ../../share/calendar { Animal, Status }
import ../../share/new_look { LookDay, NewLook, Note }
import ../../share/numbers { number_key }
import ../../src/bridges { Details }
import ../../src/looks { PastLooks, Report }

pub data Unreadable { why: Text }

// `unread_columns` has the headings that mean nothing here, for the biologist to be told of.
pub data Sheet { looks: PastLooks, unread_columns: List<Text> }

const read_columns: List<Text> = ["Date", "Birds", "Bats", "Note"]

// A sheet may say which bridge each row is about, under either of these headings or both.
const bridge_columns: List<Text> = ["bridge", "structure number"]

pub fn read_sheet(text: Str, bridge: Details, today: Date) -> Sheet fails Unreadable {
  rows = numbered_rows(text)
  (top_number, top_cells) = rows.first() else (1, [])
  top_row: Text = if top_number == 1 { "The first row" } else { "Row {top_number}" }
  headings = top_cells.map(name => Text(name.trim()))
  header = headings.map(name => name.lower_ascii())
  if not ["date", "birds", "bats"].all(name => header.has(name)) {
    fail Unreadable { why: "{top_row} needs columns called Date, Birds and Bats." }
  }

  for name in read_columns {
    if header.count(it => it == name.lower_ascii()) > 1 {
      fail Unreadable { why: "{top_row} has two columns called {name}." }
    }
  }

  for (number, cells) in rows[1..] { Row { number, header, cells }.check_is_about(bridge) }

  var found = List<NewLook>()
  for (number, cells) in rows[1..] {
    if cells.all(cell => cell.is_blank()) { continue }
    found.push(Row { number, header, cells }.to_look(today))
  }

  if found.is_empty() { fail Unreadable { why: "That file has no looks in it." } }
  looks = PastLooks.of(found)
    else fail Unreadable { why: "Split the file into parts of up to 1,000 looks." }
  known_columns = read_columns + bridge_columns
  unread_columns = headings.filter(name => {
    not name.is_blank() and not known_columns.any(it => it.equals_no_case_ascii(name))
  })

  Sheet { looks, unread_columns }
}

// Leaves out blank lines, but numbers the rest as a spreadsheet does.
fn numbered_rows(text: Str) -> List<(Int, List<Text>)> fails Unreadable {
  var reader = csv.reader(text, ','), rows = List<(Int, List<Text>)>()
  loop {
    has_row = reader.next() catch e {
      // Its line isn't its row, once a quoted cell has had a line break.
      reason = "{e}".replace(", on line {e.line}", "")
      fail Unreadable { why: "Row {reader.row_number}: this isn't CSV, since {reason}." }
    }

    if not has_row { return rows }
    rows.push((reader.row_number, reader.row))
  }
}

type Row { number: Int, header: [Text], cells: [Text] }

fn Row.cell(self, column: Str) -> Text {
  position = @header.find(column) else return ""
  (@cells.get(position) else "").trim()
}

fn Row.problem(self, advice: Str) -> Unreadable { Unreadable { why: "Row {@number}: {advice}" } }

// Another bridge's "empty" would open a window where nobody has looked.
fn Row.check_is_about(self, bridge: Details) {
  for position, cell in @cells {
    if @header.get(position) is not some(name) or not bridge_columns.has(name) { continue }
    key = number_key(cell)
    if not key.is_empty() and key != number_key(bridge.number) and key != number_key(bridge.name) {
      fail @problem("“{cell.trim()}” isn't this bridge's number or name.")
    }
  }
}

// A date such as 3/4/25 is refused, since a wrong guess would mark the wrong week empty.
fn Row.to_look(self, today: Date) -> NewLook {
  for position, cell in @cells {
    is_named = @header.get(position) is some(name) and not name.is_blank()
    if not is_named and not cell.is_blank() {
      fail @problem("a cell is in a column that has no name.")
    }
  }

  date = Date.parse(@cell("date")) else fail @problem("write the date as 2026-03-24.")
  day = LookDay.of(date) else fail @problem("check the year.")
  if day > today { fail @problem("that day hasn't come yet.") }

  (birds, bats) = (@status(:birds), @status(:bats))
  if birds == :unchecked and bats == :unchecked { fail @problem("neither animal was checked.") }

  note = Note.of(csv.unescape_formula(@cell("note"))) else fail @problem("the note is too long.")
  NewLook { day, birds, bats, note }
}

fn Row.status(self, animal: Animal) -> Status {
  word = @cell(animal.name).lower_ascii()
  if word.is_empty() { return :unchecked }
  Status.from_name(word)
    else fail @problem("for {animal.name}, write occupied, empty or unchecked.")
}

pub fn write_reports(reports: [Report]) -> Text {
  var sheet = csv.Writer.for_people(',', [:general, :words, :words, :words, :words])
  sheet.write_row(["Date", "Birds", "Bats", "Note", "Reported by"])
  for report in reports.sorted_by(it => it.day) {
    (birds, bats) = (finding(report, :birds), finding(report, :bats))
    sheet.write_row(["{report.day}", birds, bats, report.note, report.reporter])
  }

  "\u{feff}{sheet.take_text()}"  // Without this mark, Excel garbles accented letters.
}

// A finding that's been set aside is worded so that it can't be imported as if it stood.
fn finding(report: Report, animal: Animal) -> Text {
  found = report.found.of(animal)
  if report.counted.of(animal) == found { return found.name }
  if found == :occupied { "dismissed sighting" } else { "withdrawn" }
}
