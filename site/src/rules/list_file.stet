// Reads a CSV file of supporters into its rows, or refuses all of it.
import csv
import unicode
import ./list_row { Cells, Column, Problem, Row, is_read_from, quoted }

pub const most_rows = 20_000
pub const most_supporters = 5000

// The problems are in the order of their rows.
pub data Refusal { problems: List<Problem> }

// A row of the file that isn't empty. If it can't be split into cells, `damage` says why.
data Line { number: Int, texts: List<Text> = [], damage: csv.ErrorKind? = none }

// Columns are numbered from 1, and a heading may be blank.
pub data IgnoredColumn { key number: Int, heading: Text }

pub data Contents { rows: List<Row>, ignored: List<IgnoredColumn> }

pub fn read(file: [u8]) -> Contents { contents_of(lines_of(file)) }

fn contents_of(lines: [Line]) -> Contents {
  // Whatever the file holds, even a heading, is in a column that's read or one that's named.
  claim if succeeds {
    every line in lines {
      every at, text in line.texts {
        heading = lines[0].texts[at]
        text == ""
          or column_named(heading) is not none
          or result.ignored.has(IgnoredColumn { number: at + 1, heading })
      }
    }
  }

  // None is named that's read or empty, and they're named once each, from left to right.
  claim if succeeds {
    every place, column in result.ignored {
      at = column.number - 1
      lines[0].texts.get(at) == column.heading
        and column_named(column.heading) is none
        and (any line in lines { line.texts[at] != "" })
        and every earlier in result.ignored[..place] { earlier.number < column.number }
    }
  }

  rows = rows_of(lines)
  var ignored = List<IgnoredColumn>()
  for at, heading in lines[0].texts {
    if column_named(heading) is none and lines.any(line => line.texts[at] != "") {
      ignored.push(IgnoredColumn { number: at + 1, heading })
    }
  }

  Contents { rows, ignored }
}

fn lines_of(file: [u8]) -> List<Line> {
  var reader = csv.line_reader_with(csv.Options {
    leniency: csv.Leniency { trim_around_quotes: true },
    max_row_bytes: Size.largest(),
  })

  var lines = List<Line>(), number = 0
  for part in file.split('\n') {
    // A spreadsheet counts empty rows, but not the line breaks inside a cell.
    if not reader.is_mid_row() { number += 1 }
    match reader.add_line(part) {
      :need_input => {}
      :invalid(damage) => lines.push(Line { number, damage })
      :row => {
        texts = reader.row.map(text => Text(unicode.trim(text)))
        if texts.any(text => text != "") { lines.push(Line { number, texts }) }
      }
    }

    if lines.size > most_rows + 1 {
      refuse(
        number,
        "The file is too large. It may have up to {most_rows.with_commas()} rows below its headings.",
      )
    }
  }

  if reader.end() is :invalid(damage) { lines.push(Line { number, damage }) }
  lines
}

fn refuse(row: Int, text: Str) -> never { fail Refusal { problems: [Problem { row, text }] } }

table damage_text(damage: csv.ErrorKind) -> Str {
  :invalid_utf8                    => "It isn't UTF-8 text. Save the file as CSV UTF-8."
  :unclosed_quote                  => "A quote is never closed, so the rows below it can't be read."
  :bare_quote or :text_after_quote => "A quote is out of place. Put the whole cell in quotes, and double any inside it."
  else                             => "It can't be split into cells. Save the file as CSV UTF-8."
}

fn column_named(heading: Str) -> Column? {
  Column.all.first_where(column => column.heading.equals_no_case_ascii(heading))
}

// No row can be read without its headings, so their problems are the only ones that are listed.
fn columns_of(headings: Line) -> List<Column?> {
  claim if succeeds { result == headings.texts.map(column_named) }

  // Gifts would go uncounted if their column were missing, or if there were a second.
  claim if succeeds {
    result.has(:id) and result.has(:name) and result.has(:date) and result.has(:amount)
  }

  claim if succeeds {
    every column: Column { result.count(other => other == column) <= 1 }
  }

  row = headings.number
  if headings.damage is some(damage) { refuse(row, damage_text(damage)) }

  columns = headings.texts.map(column_named)
  var problems = List<Problem>()
  for column in Column.all {
    times = columns.count(other => other == column)
    if times > 1 {
      problems.push(Problem { row, column, text: "This heading is repeated." })
    }

    if times == 0 and column.is_required {
      problems.push(Problem { row, column, text: "This heading is missing." })
    }
  }

  if not problems.is_empty() { fail Refusal { problems } }
  columns
}

spec fn is_line_read(row: Row, line: Line, columns: [Column?]) -> Bool {
  line.damage is none
    and line.texts.size == columns.size
    and is_read_from(row, Cells { number: line.number, columns, texts: line.texts })
}

fn rows_of(lines: [Line]) -> List<Row> {
  // Unless the file is refused, each line below the headings is one row, which has all that it
  // says.
  claim if succeeds {
    result.size == lines.size - 1 and result.size > 0 and every at, row in result {
      is_line_read(row, lines[at + 1], lines[0].texts.map(column_named))
    }
  }

  headings = lines.first() else refuse(1, "The file is empty.")
  columns = columns_of(headings)
  if lines.size == 1 {
    refuse(headings.number + 1, "There are no supporters below the headings.")
  }

  var rows = List<Row>(), problems = List<Problem>(), names = Map<Text, FirstName>()
  for done, line in lines[1..] {
    // A line is only ever left out along with a problem, which refuses the file.
    invariant if problems.is_empty() {
      rows.size == done and every at, row in rows { is_line_read(row, lines[at + 1], columns) }
    }

    if line.damage is some(damage) {
      problems.push(Problem { row: line.number, text: damage_text(damage) })
    } else if line.texts.size != columns.size {
      found = line.texts.size.with_noun("cell", "cells")
      problems.push(Problem {
        row: line.number,
        text: "It has {found}, but there are {columns.size} headings.",
      })
    } else {
      cells = Cells { number: line.number, columns, texts: line.texts }
      row = cells.row(edit problems)
      if note_name(edit names, row, cells) is some(problem) { problems.push(problem) }
      rows.push(row)
    }
  }

  if not problems.is_empty() { fail Refusal { problems } }
  rows
}

// The name that an ID first had, and in which row.
data FirstName { name: Text, row: Int }

// Returns a problem if the row's ID has had another name, or is one supporter too many.
fn note_name(edit names: Map<Text, FirstName>, row: Row, cells: Cells) -> Problem? {
  if row.code == "" or row.name == "" { return none }
  if names.get(row.code) is some(first) {
    if first.name == row.name { return none }
    return cells.problem(
      :name,
      "In row {first.row}, ID {quoted(row.code)} is {quoted(first.name)}.",
    )
  }

  names[row.code] = FirstName { name: row.name, row: cells.number }
  if names.size != most_supporters + 1 { return none }
  Problem {
    row: cells.number,
    text: "The file is too large. It may have up to {most_supporters.with_commas()} supporters.",
  }
}
