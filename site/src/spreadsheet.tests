fn read(text: Str) -> List<NewLook> { read_looks(text, Date.of(2027, 3, 1) else never) }

test "columns are found by name, and a blank cell is unchecked" {
  found = read(
    "Bats, date ,BIRDS,Crew\r\n,2024-02-29,Empty,Ann\r\n,,,\r\noccupied,2025-06-01,empty,Bo\r\n"
  )
  expect found.map(look => ("{look.day}", look.birds, look.bats))
    == [("2024-02-29", :empty, :unchecked), ("2025-06-01", :empty, :occupied)]
}

test "a row that can't be trusted is refused, by its number" {
  for (row, why) in [
    ("3/4/2025,empty,empty", "Row 3: write the date as 2026-03-24."),
    ("0025-03-04,empty,empty", "Row 3: check the year."),
    ("2027-03-02,empty,empty", "Row 3: that day hasn't come yet."),
    ("2025-03-04,empty,maybe", "Row 3: for bats, write occupied, empty or unchecked."),
    ("2025-03-04,withdrawn,empty", "Row 3: for birds, write occupied, empty or unchecked."),
    ("2025-03-04,,unchecked", "Row 3: neither animal was checked."),
  ] {
    expect read("Date,Birds,Bats\n2025-01-01,empty,empty\n{row}") fails e and e.why == why
  }
}

expect read(each("", "Date,Birds\n2025-01-01,empty", "Date,Birds,Bats\n", "Date,\"Birds")) fails _

test "a file with more looks than the server takes is refused before it's sent" {
  most = "Date,Birds,Bats\n" + "2025-01-01,empty,empty\n".repeat(1_000)
  expect read(most).size == 1_000
  expect read(most + "2025-01-01,empty,empty") fails e and e.why.starts_with("Split the file")
}
