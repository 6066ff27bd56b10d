// The file that goes to whoever prints the letters.
import csv
import ./campaign { Campaign, Entry }
import ./money { Usd }
import ./supporter { cents_counted }

fn headings(has_own_list: Bool) -> List<Text> {
  usual: List<Text> = ["Name", "Amount 1", "Amount 2", "Amount 3", "Room left", "Limit"]
  if has_own_list { usual + ["ID", "Address"] } else { usual }
}

// Whether a printer who reads this row gets the supporter's name and just their amounts. An amount
// that's missing is blank, so that no letter asks for $0.
spec fn is_row_for(row: [Text], entry: Entry, limit: Usd, has_own_list: Bool) -> Bool {
  amounts = entry.suggestion.amounts
  row.size == (if has_own_list { 8 } else { 6 })
    and row[0] == entry.supporter.name
    and (not has_own_list or (row[6] == entry.supporter.code and row[7] == entry.supporter.address))
    and row[4] == "{entry.suggestion.room}"
    and row[5] == "{limit}"
    and every rung in 0..3 {
      if rung < amounts.size {
        row[rung + 1].to_int() == amounts[rung]
      } else {
        row[rung + 1] == ""
      }
    }
}

fn row_for(entry: Entry, limit: Usd, has_own_list: Bool) -> List<Text> {
  claim is_row_for(result, entry, limit, has_own_list)

  amounts = entry.suggestion.amounts
  cells = List.filled_by(3, rung => amounts.get(rung).map(amount => "{amount}") else "")
  row = [entry.supporter.name] + cells + ["{entry.suggestion.room}", "{limit}"]
  if has_own_list { row + [entry.supporter.code, entry.supporter.address] } else { row }
}

// Whether the row names a supporter who could give any one of its amounts, and stay within the
// limit. The claims read the mailing date for themselves, so that a slip in `Campaign.has_own_list`
// can't change them too.
spec fn is_within_limit(row: [Text], chosen: Campaign) -> Bool {
  has_own_list = chosen.mailing_date is not none
  row.size == (if has_own_list { 8 } else { 6 }) and any person in chosen.supporters {
    person.name == row[0]
      and (not has_own_list or person.code == row[6])
      and every column in 1..=3 {
        row[column] == ""
          or (row[column].to_int() is some(dollars)
            and dollars > 0
            and cents_counted(person) + dollars * 100 <= chosen.plan.limit.units)
      }
  }
}

fn rows(chosen: Campaign) -> List<List<Text>> {
  // Under the headings, there's a row for each letter, in order, and no other.
  spec letters = chosen.entries().filter(entry => entry.suggestion.amounts.size > 0)
  spec has_own_list = chosen.mailing_date is not none
  claim result.size == letters.size + 1 and result[0] == headings(has_own_list)
  claim every at, entry in letters {
    is_row_for(result[at + 1], entry, chosen.plan.limit, has_own_list)
  }

  claim every at in 1..result.size { is_within_limit(result[at], chosen) }

  asked = chosen.entries().filter(entry => not entry.suggestion.amounts.is_empty())
  [headings(chosen.has_own_list())]
    + asked.map(entry => row_for(entry, chosen.plan.limit, chosen.has_own_list()))
}

// This takes the whole campaign, so that a caller can't pair one limit with another's amounts.
pub fn csv_text(chosen: Campaign) -> Text {
  // The text reads back as those rows, so no name can push an amount into another column.
  claim result.strip_prefix("\u{feff}") is some(text)
    and csv.is_written_table(text, rows(chosen), ',', true)

  table = rows(chosen)
  top = heading_line(chosen.has_own_list())

  // Only the name is marked as words, since that would put a ' before an ID such as 007.
  var writer = csv.Writer.for_people(',', [:words])
  for at in 1..table.size {
    invariant csv.is_written_table(top.bytes + writer.pending_text().bytes, table[..at], ',', true)

    spec before = top.bytes + writer.pending_text().bytes
    writer.write_row(table[at])
    proof csv.written_table_grows(
      top.bytes + writer.pending_text().bytes,
      before,
      table,
      at,
      writer,
    )
  }

  // Without the byte-order mark, Excel garbles a name such as Zoë.
  "\u{feff}{top}{writer.take_text()}"
}

// These are written out, since the writer would put them all in quotes for the one that's "ID".
fn heading_line(has_own_list: Bool) -> Text {
  claim csv.is_written_table(result, [headings(has_own_list)], ',', true)

  if has_own_list {
    "Name,Amount 1,Amount 2,Amount 3,Room left,Limit,ID,Address\r\n"
  } else {
    "Name,Amount 1,Amount 2,Amount 3,Room left,Limit\r\n"
  }
}
