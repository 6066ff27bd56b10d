// Lists of supporters that the tests share.
import ./campaign { Campaign }
import ./day { on }
import ./list_file

// The first screen's rules, with this file loaded and a mailing on 2027-02-01.
pub fn loaded(file: Str) -> Campaign {
  var chosen = campaign.sample()
  chosen.load(list_file.read(file), on("2027-02-01"))
  chosen
}

pub const small_file = """
  ID,Name,Date,Amount,Refunded,Monthly,Payments left,Address
  007,Ana Ruiz,2026-11-02,100,,,,
  B2,Ben Cho,10/5/2026,"$1,000.00",250,,,"4 Elm St, Apt 2"
  007,Ana Ruiz,2026-11-02,100,,,,9 Oak Rd
  C3,Cy Dole,2027-01-18,40,,,,
  B2,Ben Cho,,,,100,6,
  D4,Dee Park,,,,,,
  E5,Ana Ruiz,2026-08-05,200,,,,
  """

// The small file with a problem in each of rows 3, 5, 6 and 8.
pub const spoiled_file = small_file
  .replace("10/5/2026", "2/30/2026")
  .replace("2027-01-18,40,", "2027-01-18,40,40.01")
  .replace("100,6,", "100,,")
  .replace("E5", "D4")

// Each of the IDs in turn gives $25, until there are that many rows.
pub fn long_file(rows: Int, ids: Int, amount: Str = "25") -> Text {
  lines = List.filled_by(rows, at => "S{at % ids},Supporter {at % ids},2026-11-02,{amount}\n")
  "ID,Name,Date,Amount\n{lines.join("")}"
}

// The small file's download, under the first screen's rules, for a mailing on 2027-02-01.
pub const small_download: List<Text> = [
  "Name,Amount 1,Amount 2,Amount 3,Room left,Limit,ID,Address",
  "Ana Ruiz,100,150,250,1300.00,1500.00,007,9 Oak Rd",
  `Ben Cho,75,100,150,150.00,1500.00,B2,"4 Elm St, Apt 2"`,
  "Dee Park,25,35,75,1500.00,1500.00,D4,",
  "Ana Ruiz,200,350,500,1300.00,1500.00,E5,",
]

// Al has no room under $1,500, but his pledge is under headings that the page doesn't know.
pub const misheaded_file = """
  ID,Name,Date,Amount,Monthly pledge,Payments remaining
  A1,Al Bo,2026-12-01,500,100,10
  """

// Eve has $1,100 of room under $1,500, or $100 without her refund.
pub const refunded_file = "ID,Name,Date,Amount,Refunded\nE5,Eve Long,2026-12-01,1400,1000"

// Cy is a recent giver until 2027-02-01, and Dee has never given.
pub const two_supporters = "ID,Name,Date,Amount\nC3,Cy Dole,2027-01-18,40\nD4,Dee Park,,\n"

// A good file, to load over another.
pub const other_file = "ID,Name,Date,Amount\nF6,Flo Marsh,2027-01-01,50"
