const depot = Details { name: "Depot Street", number: "D-4" }

fn sheet(text: Str) -> Sheet { read_sheet(text, depot, Date.of(2027, 3, 1) else never) }
fn read(text: Str) -> List<NewLook> { sheet(text).looks }

test "columns are found by name, and a blank cell is unchecked" {
  found = read(
    "Bats, date ,BIRDS,Crew\r\n,2024-02-29,Empty,Ann\r\n,,,\r\noccupied,2025-06-01,empty,Bo\r\n"
  )
  expect found.map(look => ("{look.day}", look.birds, look.bats))
    == [("2024-02-29", :empty, :unchecked), ("2025-06-01", :empty, :occupied)]
}

test "a row that can't be trusted is refused, by its number" {
  for (row, why) in [
    ("3/4/2025,empty,empty", "Row 3: write the date as 2026-03-24."),
    ("0025-03-04,empty,empty", "Row 3: check the year."),
    ("2027-03-02,empty,empty", "Row 3: that day hasn't come yet."),
    ("2025-03-04,empty,maybe", "Row 3: for bats, write occupied, empty or unchecked."),
    ("2025-03-04,withdrawn,empty", "Row 3: for birds, write occupied, empty or unchecked."),
    ("2025-03-04,,unchecked", "Row 3: neither animal was checked."),
  ] {
    expect read("Date,Birds,Bats\n2025-01-01,empty,empty\n{row}") fails e and e.why == why
  }
}

expect read(each("", "Date,Birds\n2025-01-01,empty", "Date,Birds,Bats\n", "Date,\"Birds")) fails _

test "a file with more looks than the server takes is refused before it's sent" {
  most = "Date,Birds,Bats\n" + "2025-01-01,empty,empty\n".repeat(1_000)
  expect read(most).size == 1_000
  expect read(most + "2025-01-01,empty,empty") fails e and e.why.starts_with("Split the file")
}

table Column | heading: Str | filled: Str {
  date       | "Date"       | "2025-06-01"
  birds      | "Birds"      | "empty"
  bats       | " BATS"      | "occupied"
  note       | "note"       | "Guano"
  crew       | "Crew"       | "Ann"
  nameless   | ""           | "occupied"
}

type MoreColumns = List<(Column, Bool)> where it.size <= 3

test "a file is read just if each of its cells has one plain meaning" (
  more: MoreColumns,
  turn: u8,
  runs_over: Bool,
) {
  needed: List<(Column, Bool)> = [(:date, true), (:birds, true), (:bats, true)]
  all = needed + more
  columns = List.filled_by(all.size, i => all[(i + turn) % all.size])
  header = columns.map(((column, _)) => "{column.heading}").join(",")
  row = columns.map(((column, is_filled)) => Text(if is_filled { column.filled } else { "" }))
  text = "{header}\n{row.join(",")},{if runs_over { "occupied" } else { "" }}"

  is_repeated =
    [Column.date, :birds, :bats, :note].any(once => columns.count(it => it.0 == once) > 1)
  if is_repeated or runs_over or columns.has((:nameless, true)) {
    expect read(text) fails _
    return
  }

  note: Text = if columns.has((:note, true)) { "Guano" } else { "" }
  expect read(text).map(look => ("{look.day}", look.birds, look.bats, look.note))
    == [("2025-06-01", :empty, :occupied, note)]
  expect sheet(text).unread_columns == List.filled(columns.count(it => it.0 == :crew), Text("Crew"))
}

table Heading | text: Str          | names_a_bridge: Bool {
  bridge      | "Bridge"           | true
  shouted     | " BRIDGE "         | true
  number      | "structure Number" | true
  other       | "Bridge no."       | false
}

table Mention | text: Str           | fits_depot: Bool {
  blank       | " "                 | true
  number      | "D-4"               | true
  pasted      | "d\u{a0}\u{2013} 4" | true
  name        | "DEPOTstreet"       | true
  neighbor    | "D-5"               | false
  longer      | "D-40"              | false
  no_dash     | "D4"                | false
  part        | "Depot"             | false
}

type Mentions = List<(Mention, Mention)> where 1 <= it.size <= 4

test "a file is read just if no row names another bridge" (
  first: Heading,
  last: Heading,
  rows: Mentions,
) {
  lines = rows.map(((left, right)) => "{left.text},2025-06-01,empty,empty,{right.text}")
  text = "\u{feff}{first.text},Date,Birds,Bats,{last.text}\n{lines.join("\n")}"
  stray = rows.find_where(((left, right)) => {
    (first.names_a_bridge and not left.fits_depot) or (last.names_a_bridge and not right.fits_depot)
  })

  if stray is some(index) {
    expect read(text) fails e and e.why.starts_with("Row {index + 2}:")
  } else {
    expect read(text).size == rows.size
    expect sheet(text).unread_columns.size == [first, last].count(it => not it.names_a_bridge)
  }
}

// ## Rows' numbers

fn read_at_mill(text: Str) -> List<NewLook> {
  mill_creek = Details { name: "Mill Creek", number: "B-1" }
  read_sheet(text, mill_creek, Date.of(2027, 1, 9) else never).looks
}

test "blank lines are rows, and import nothing" {
  (above, row) = each(("", 5), ("\n", 6))
  start = "{above}Bridge,Date,Birds,Bats\nB-1,2026-01-03,empty,empty\n\n\n"
  expect read_at_mill("{start}B-2,2026-01-10,empty,empty") fails e
    and e.why == "Row {row}: “B-2” isn't this bridge's number or name."
  expect read_at_mill("{start}B-1,1/10/26,empty,empty") fails e
    and e.why == "Row {row}: write the date as 2026-03-24."
  expect read_at_mill("{start}B-1,2026-01-10,empty,empty").size == 2
}

test "a quoted note's line breaks aren't rows" {
  start = "Bridge,Date,Birds,Bats,Note\nB-1,2026-01-03,empty,empty,\"One\nTwo\nThree\"\n\n"
  expect read_at_mill("{start}B-2,2026-01-10,empty,empty,") fails e and e.why.starts_with("Row 4:")
}

// Each of these is one row of a spreadsheet.
table Filler | text: Str {
  blank      | ""
  spaces     | "  "
  commas     | ",,,,"
  look       | "B-1,2026-01-03,empty,empty,"
  long_note  | "B-1,2026-01-03,empty,empty,\"One\n\nTwo\r\nThree\""
}

table Fault    | text: Str {
  other_bridge | "B-2,2026-01-10,empty,empty,\"One\nTwo\""
  date         | "B-1,1/10/26,empty,empty,"
  year         | "B-1,1026-01-10,empty,empty,"
  future       | "B-1,2027-01-10,empty,empty,"
  finding      | "B-1,2026-01-10,empty,maybe,"
  no_finding   | "B-1,2026-01-10,,,"
  no_heading   | "B-1,2026-01-10,empty,empty,,Ann"
  stray_quote  | "B-1,2026-01-10,empty,empty,5\" nest"
  after_quote  | "B-1,2026-01-10,empty,empty,\"One\nTwo\" more"
  open_quote   | "B-1,2026-01-10,empty,empty,\"One\nTwo"
}

type Fillers = List<Filler> where it.size <= 6
type BlankCount = Int where 0 <= it <= 3

test "every refusal gives its row as a spreadsheet numbers it" (
  above: BlankCount,
  fillers: Fillers,
  fault: Fault,
  is_from_excel: Bool,
) {
  rows = List.filled(above, Text(""))
    + ["Bridge,Date,Birds,Bats,Note"]
    + fillers.map(it => Text(it.text))
    + [Text(fault.text)]
  text = if is_from_excel { "\u{feff}{rows.join("\r\n")}\r\n" } else { rows.join("\n") }
  expect read_at_mill(text) fails e
    and e.why.starts_with("Row {rows.size}: ")
    and not e.why.contains("on line")
}

test "headings below a blank line aren't called the first row" {
  expect read("\nDate,Birds\n") fails e
    and e.why == "Row 2 needs columns called Date, Birds and Bats."
  expect read("\n\nDate,Birds,Bats,Bats\n") fails e
    and e.why == "Row 3 has two columns called Bats."
}
