// Lists of supporters that the tests share.

pub const small_file = """
  ID,Name,Date,Amount,Refunded,Monthly,Payments left,Address
  007,Ana Ruiz,2026-11-02,100,,,,
  B2,Ben Cho,10/5/2026,"$1,000.00",250,,,"4 Elm St, Apt 2"
  007,Ana Ruiz,2026-11-02,100,,,,9 Oak Rd
  C3,Cy Dole,2027-01-18,40,,,,
  B2,Ben Cho,,,,100,6,
  D4,Dee Park,,,,,,
  E5,Ana Ruiz,2026-08-05,200,,,,
  """

// The small file with a problem in each of rows 3, 5, 6 and 8.
pub const spoiled_file = small_file
  .replace("10/5/2026", "2/30/2026")
  .replace("2027-01-18,40,", "2027-01-18,40,40.01")
  .replace("100,6,", "100,,")
  .replace("E5", "D4")

// Each of the IDs in turn gives $25, until there are that many rows.
pub fn long_file(rows: Int, ids: Int, amount: Str = "25") -> Text {
  lines = List.filled_by(rows, at => "S{at % ids},Supporter {at % ids},2026-11-02,{amount}\n")
  "ID,Name,Date,Amount\n{lines.join("")}"
}
