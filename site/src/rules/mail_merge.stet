// The file that goes to whoever prints the letters.
import csv
import ./campaign { Entry }
import ./money { Usd }

// There's a row for each letter. An amount that's missing is blank, so that no letter asks for $0.
pub fn csv_text(entries: [Entry], limit: Usd) -> Text {
  var writer = csv.Writer.for_people(',', [:words])
  writer.write_row(["Name", "Amount 1", "Amount 2", "Amount 3", "Room left", "Limit"])
  for entry in entries {
    amounts = entry.suggestion.amounts
    if amounts.is_empty() { continue }

    cells = List.filled_by(3, rung => amounts.get(rung).map(amount => "{amount}") else "")
    writer.write_row([entry.supporter.name] + cells + ["{entry.suggestion.room}", "{limit}"])
  }

  // Without the byte-order mark, Excel garbles a name such as Zoë.
  "\u{feff}{writer.take_text()}"
}
