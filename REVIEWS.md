# Reviews

## 2027-01-08, at 87195d7

Two bugs were found, and the program wasn't changed.

**Tried,** on the built page in Chromium, with real keys and clicks:

- 100 random sets of rules, most with a featured amount, each with a random file of 400 rows. All 11,634 downloaded letters, and the totals, agreed with a model that was written for this review.
- Odd and refused numbers, also in German; entries left unfinished; double clicks; Undo by button and by key; two tabs; full storage; and saved work that was cut short.
- Files with the same rows twice, CR line ends, stray quotes, HTML, formulas, look-alike IDs, and the first and last dates allowed.
- 20,000 rows for 5,000 supporters. Loading, changing a rule, downloading and reloading each took under a second.

### Bugs

**1. Ctrl+Z can put the limit back to its old value, in place of undoing the last change.** The download then asks for more than the limit that was entered allows.

On the first screen, load this file on 2027-01-08:

    ID,Name,Date,Amount
    E5,Eve Long,2026-12-01,400

Type 500 as the limit and press Enter. Eve's card is $50, $75, $100. Click the × on the friendly figure $750, press Ctrl+Z, and click Download for mail merge.

- **Right:** $750 comes back, and the limit stays at $500, as with the Undo button. The row is `Eve Long,50,75,100,100.00,500.00,E5,`. Ctrl+Z undoes the last change elsewhere on the page, such as a removed clause, and SPEC.md lets no suggestion pass the entered limit.
- **Seen:** $750 stays removed. The focus jumps to the limit, which reads 1500.00 while the cards still follow $500. Leaving that field, as the click on Download does, saves $1,500. The row is `Eve Long,350,500,1000,1100.00,1500.00,E5,`, so each amount takes her past $500. There's no warning, though the download's usual notice names the $1,500.
- The same happens if the last change was a mailing date, typed and entered, which stays as it is. If the last number typed was a featured amount of 250, that's emptied instead, and $250 is on no card in the download.

**2. An ID or an address that isn't a formula can gain a ' in the download.** This is minor. Load:

    ID,Name,Date,Amount,Address
    '007,Al Bo,,,
    8,Cy,,,"5 Elm St
    - rear door"

- **Right:** the ID is `'007`, and the address's second line is `- rear door`. README.md says that both are as they were loaded, except for what a spreadsheet would run as a formula, and neither cell is one.
- **Seen:** the ID is `''007`, which no longer matches the records, and the second line is `'- rear door`, which would be printed.

### For the owner to decide

Each of these follows README.md, and each could hurt.

1. **Should the page name the columns that it ignores?** With the headings `ID,Name,Date,Amount,Monthly pledge,Payments remaining`, someone who gave $500 and has ten payments of $100 to come is asked for $350, $500 and $1,000, with no room left under $1,500. The only sign is "Pledged $0".
2. **Should it warn of a cell that holds what looks like another row?** A lone `"` as a ditto mark in the Notes of two rows, one under the other, makes them one row, as CSV says. The second row's $1,300 gift was lost, and someone with $100 of room was asked for $200. The only sign is the totals.
3. **Should it warn of IDs that nearly match?** `A1,Al Bo` with $1,400 and `a1,Al  Bo` with $100 each get a letter, though together they're at the limit. The second name has two spaces, so they aren't listed as sharing a name.
4. **Should it warn of a mailing date that has passed?** The date stays for the next file. With 2026-09-01 left there, a file loaded on 2027-01-08 skips someone who last gave on 2026-09-05 as a recent giver.
5. **Should the warning about unreadable saved work stay until a limit is entered?** Loading the list again clears it, and the download is then under the sample's $1,500, where the saved limit was $500.
6. **README.md's two open questions stand.** With $250 featured, someone with $200 of room is in the download with $100, $150 and $200, and nothing outside their working points them out. A featured $7, under the smallest amount of $10, is on no card and doesn't stop the download.
