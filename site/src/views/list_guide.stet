// Explains the file that "Load my list" reads.
import browser
import icons { Icon }
import ../rules/list_file { most_rows, most_supporters }

const example: List<Text> = [
  "ID,Name,Date,Amount,Refunded,Monthly,Payments left,Address",
  `A101,Maya Okafor,2026-09-14,250,,,,"12 Hill St, Apt 3"`,
  `A101,Maya Okafor,11/3/2026,"$1,000.00",400,,,`,
  "A102,Luis Moreno,2026-10-01,25,,25,6,80 Canal Rd",
  "A103,June Park,,,,50,4,7 Mill Lane",
  "A104,Sam Whitlock,,,,,,41 Bay Ave",
]

fn download_example() {
  Files.download(File(["\u{feff}{example.join("\r\n")}\r\n"], "example-supporters.csv"))
}

pub view ListGuide() {
  <details>
    <summary>"What the file needs"</summary>
    <p>
      "It's a CSV file in UTF-8, and never leaves this browser. Its first row has these headings, in "
      "any order or letter case, and other columns are ignored. Below them it may have "
      "{most_rows.with_commas()} rows, for {most_supporters.with_commas()} supporters."
    </p>
    <dl>
      <dt>"ID and Name"</dt>
      <dd>
        "Every row needs both. Rows with exactly the same ID are one supporter, and must agree on "
        "the name. Two IDs are never one person."
      </dd>
      <dt>"Date and Amount"</dt>
      <dd>
        "A gift, or both blank. Write 2027-01-08 or 1/8/2027, month first, and 1250, 1,250.50 or "
        "$1,250.50. Every gift counts toward the limit, whatever election it was for."
      </dd>
      <dt>"Refunded " <small>"optional"</small></dt>
      <dd>"How much of that row's gift was sent back."</dd>
      <dt>"Monthly and Payments left " <small>"optional"</small></dt>
      <dd>
        "A pledge, or both blank. Give its monthly amount, and from 1 to 60 payments to come."
      </dd>
      <dt>"Address " <small>"optional"</small></dt>
      <dd>"A supporter's first one that isn't blank goes in the download."</dd>
    </dl>
    <p>"A file with any problem is refused whole, so that no gift goes uncounted."</p>
    <button class="small" on.click={download_example()}>
      <Icon name={icons.download}/> "Download an example file"
    </button>
  </details>
}
