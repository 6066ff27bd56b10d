import ./files { long_file, small_file, spoiled_file }

fn read_rows(file: [u8]) -> List<Row> { read(file).rows }

fn problems(file: [u8]) -> List<Problem> {
  _ = read(file) catch refusal { return refusal.problems }
  []
}

// Where each problem is, as in "3 Date, 5".
fn places(file: [u8]) -> Text {
  problems(file)
    .map(it => "{it.row}{it.column.map(column => " {column.heading}") else ""}")
    .join(", ")
}

const headings = "ID,Name,Date,Amount\n"

test "each row is read, in order, and identical ones all count" {
  expect read_rows(small_file).map(row => row.code).join(" ") == "007 B2 007 C3 B2 D4 E5"
  expect read_rows(small_file)[1].address == "4 Elm St, Apt 2"
  expect read_rows(long_file(3, ids: 1)).count(row => row.gift?.amount == 25) == 3
}

test "a byte-order mark, CR LF, empty rows and spaces around a cell change nothing" {
  for file in [
    "\u{feff}{small_file}",
    "\u{feff}{small_file.replace("ID", `"ID"`)}\n",
    small_file.replace("\n", "\r\n") + "\r\n",
    "\n,,\n" + small_file.replace("\n", "\n\n  \n,,,,,,,\n , \n"),
    small_file.replace("007,", " 007\u{a0},\t").replace(`"$1,000.00"`, ` " $1,000.00 " `),
  ] {
    expect read_rows(file) == read_rows(small_file)
  }
}

test "headings are in any order or case, and others are ignored, even if blank or repeated" {
  expect read_rows(" amount ,NAME,Notes,id,,Notes,Date\n5,Al,x,1,,y,1/8/2027")
    == read_rows("{headings}1,Al,1/8/2027,5")
}

test "each ignored column is named, unless it has neither a heading nor anything below" {
  file = "\nNotes,ID,Name, ,Date,Amount,, Notes ,,REFUNDED\n,1,Al,,,, ,,,\n,2,Bo,,,,,,0,"
  expect read(file).ignored.map(it => "{it.number} {it.heading}") == ["1 Notes", "8 Notes", "9 "]
  expect read(small_file).ignored == []
}

test "every problem is found, by its row and column" {
  expect places(spoiled_file) == "3 Date, 5 Refunded, 6 Payments left, 8 Name"
  expect problems(spoiled_file)[3].text == "It has “Ana Ruiz”. In row 7, ID “D4” is “Dee Park”."
}

test "one bad cell refuses the file" {
  for amount in ["-25", "0", `"12,50"`, "10.005"] {
    expect places(small_file.replace(",40,", ",{amount},")) == "5 Amount"
  }

  expect places(small_file.replace("2027-01-18", "1/8/27")) == "5 Date"
}

test "a missing or repeated heading is refused, and so is a file with no supporters" {
  expect places("Name,Date,Amount\nAl,1/8/2027,5") == "1 ID"
  expect places("\nID,Name,Date,Amount,address,AMOUNT,Address\n1,Al,,,,,") == "2 Amount, 2 Address"
  expect places("ID;Name;Date;Amount\n1;Al;;") == "1 ID, 1 Name, 1 Date, 1 Amount"
  expect places(headings) == "2" and places("{headings},,,\n\n") == "2" and places("") == "1"
}

test "a pledge is only half there if the file lacks one of its columns" {
  expect places("ID,Name,Date,Amount,Monthly\n1,Al,,,\n2,Bo,,,10") == "3 Payments left"
}

test "a row with too many or too few cells is refused, and so is one with only a note" {
  expect places("{headings}1,Al,1/8/2027,1,250\n2,Bo,\n3,Cy,,,\n4,Di,,") == "2, 3, 4"
  expect places("ID,Name,Date,Amount,Notes\n1,Al,,,\n,,,,Total") == "3 ID, 3 Name"
}

test "rows are numbered as in a spreadsheet, which counts empty ones but no break inside a cell" {
  file = "\nID,Name,Date,Amount,Address\n1,Al,,,\"4 Elm St\n\nApt 2\"\n\n,,,,\n2,Bo,,5,\n"
  expect places(file) == "6 Date" and places(file.replace("\n", "\r\n")) == "6 Date"
}

test "a row that isn't CSV or UTF-8 is a problem, and those below it are still checked" {
  expect places("{headings}1,Al \"Big\" Bo,,\n2,\"Cy\" Jr,,\n3,5\" Di,,\n4,,,") == "2, 3, 4, 5 Name"
  expect places(concat([headings, "1,Zo", [0xeb], ",,\n2,,,"])) == "2, 3 Name"
  expect places(concat([headings, "1,\"Zo", [0xeb], "\nIto\",,\n2,,,"])) == "2, 3 Name"
  expect places([0xff, 0xfe, 'I', 0, 'D', 0]) == "1"
}

test "a quote that's left open can't swallow the gifts below it" {
  file = "ID,Name,Date,Amount,Address\n1,Al,,,\"4 Elm St\n1,Al,1/8/2027,900,\n"
  expect places(file) == "2" and places("{file}2,Bo,,,\"9 Oak Rd\"\n") == "2"
}

test "an ID has to keep exactly its name, even if its first row is bad" {
  expect places("{headings}1,Al,,5\n1,AL,,\n1,Al,,\n01,Bo,,") == "2 Date, 3 Name"
  expect places("{headings}1,,,\n1,Al,,\n,Bo,,\n,Cy,,") == "2 Name, 4 ID, 5 ID"
}

test "a file may have 20,000 rows that aren't empty, and 5,000 supporters" {
  set_time_limit(120s)
  expect read_rows(long_file(20_000, ids: 5000) + ",,,\n\n").size == 20_000
  expect problems(long_file(20_001, ids: 5000)) == [
    Problem {
      row: 20_002,
      text: "The file is too large. It may have up to 20,000 rows below its headings.",
    },
  ]
  expect problems(long_file(5002, ids: 5002))
    == [Problem { row: 5002, text: "The file is too large. It may have up to 5,000 supporters." }]
}
