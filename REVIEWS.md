# Reviews

Nothing below is still open. Bug 2 and the questions that the owner left as they are now stand in README.md, under Limits and What the owner has decided. The rest have been fixed.

## 2027-01-08, at 87195d7

Two bugs were found, and the program wasn't changed.

**Tried,** on the built page in Chromium, with real keys and clicks:

- 100 random sets of rules, most with a featured amount, each with a random file of 400 rows. All 11,634 downloaded letters, and the totals, agreed with a model that was written for this review.
- Odd and refused numbers, also in German; entries left unfinished; double clicks; Undo by button and by key; two tabs; full storage; and saved work that was cut short.
- Files with the same rows twice, CR line ends, stray quotes, HTML, formulas, look-alike IDs, and the first and last dates allowed.
- 20,000 rows for 5,000 supporters. Loading, changing a rule, downloading and reloading each took under a second.

### Bugs

**1. Ctrl+Z can put the limit back to its old value, in place of undoing the last change.** The download then asks for more than the limit that was entered allows.

On the first screen, load this file on 2027-01-08:

    ID,Name,Date,Amount
    E5,Eve Long,2026-12-01,400

Type 500 as the limit and press Enter. Eve's card is $50, $75, $100. Click the × on the friendly figure $750, press Ctrl+Z, and click Download for mail merge.

- **Right:** $750 comes back, and the limit stays at $500, as with the Undo button. The row is `Eve Long,50,75,100,100.00,500.00,E5,`. Ctrl+Z undoes the last change elsewhere on the page, such as a removed clause, and SPEC.md lets no suggestion pass the entered limit.
- **Seen:** $750 stays removed. The focus jumps to the limit, which reads 1500.00 while the cards still follow $500. Leaving that field, as the click on Download does, saves $1,500. The row is `Eve Long,350,500,1000,1100.00,1500.00,E5,`, so each amount takes her past $500. There's no warning, though the download's usual notice names the $1,500.
- The same happens if the last change was a mailing date, typed and entered, which stays as it is. If the last number typed was a featured amount of 250, that's emptied instead, and $250 is on no card in the download.

**2. An ID or an address that isn't a formula can gain a ' in the download.** This is minor. Load:

    ID,Name,Date,Amount,Address
    '007,Al Bo,,,
    8,Cy,,,"5 Elm St
    - rear door"

- **Right:** the ID is `'007`, and the address's second line is `- rear door`. README.md says that both are as they were loaded, except for what a spreadsheet would run as a formula, and neither cell is one.
- **Seen:** the ID is `''007`, which no longer matches the records, and the second line is `'- rear door`, which would be printed.

### For the owner to decide

Each of these follows README.md, and each could hurt.

1. **Should the page name the columns that it ignores?** With the headings `ID,Name,Date,Amount,Monthly pledge,Payments remaining`, someone who gave $500 and has ten payments of $100 to come is asked for $350, $500 and $1,000, with no room left under $1,500. The only sign is "Pledged $0".
2. **Should it warn of a cell that holds what looks like another row?** A lone `"` as a ditto mark in the Notes of two rows, one under the other, makes them one row, as CSV says. The second row's $1,300 gift was lost, and someone with $100 of room was asked for $200. The only sign is the totals.
3. **Should it warn of IDs that nearly match?** `A1,Al Bo` with $1,400 and `a1,Al  Bo` with $100 each get a letter, though together they're at the limit. The second name has two spaces, so they aren't listed as sharing a name.
4. **Should it warn of a mailing date that has passed?** The date stays for the next file. With 2026-09-01 left there, a file loaded on 2027-01-08 skips someone who last gave on 2026-09-05 as a recent giver.
5. **Should the warning about unreadable saved work stay until a limit is entered?** Loading the list again clears it, and the download is then under the sample's $1,500, where the saved limit was $500.
6. **README.md's two open questions stand.** With $250 featured, someone with $200 of room is in the download with $100, $150 and $200, and nothing outside their working points them out. A featured $7, under the smallest amount of $10, is on no card and doesn't stop the download.

## 2027-01-08, second review, at bf4d1d6

Two more bugs were found, and the program wasn't changed. The two above are still open.

**Tried,** on the built page in Chromium, with real keys, clicks and taps, where the first review hadn't looked:

- The sheet: refunds, gifts and pledges that are refused or unfinished, each way of closing it, and Undo or another tab's load while it's open.
- Moving clauses by mouse and by key, with an entry unfinished or refused. The list's sorting, search and pages, and a load while it's narrowed.
- The chart's counts under each preset, and 100 sheets' cards and last steps, with a featured amount. All agreed with the download.
- Six time zones, French and German numbers, a phone's width, Back after another tab's change, blocked storage, and work saved without the newer fields.
- Files in UTF-16 or Latin-1, with semicolons, two joined into one, a totals row, line breaks in cells, and 27 odd sums and dates. Each was read rightly or refused.
- The largest sums and scaling, 20,000 gifts for one ID, 104 columns, a million empty rows, and both charts with 5,000 supporters. The longest pause was about two seconds.

### Bugs

**3. Emptying a refund is dropped with no notice, so the refund still frees room.** On the first screen, load this file on 2027-01-08:

    ID,Name,Date,Amount,Refunded
    E5,Eve Long,2026-12-01,1400,1000

The refund was a mistake. Open Eve's sheet, choose Gifts and pledges, delete the 1000.00 beside "Refunded $", click Close, and download.

- **Right:** either the refund goes, and the row is `Eve Long,50,75,100,100.00,1500.00,E5,`, as it is after typing 0, or the page says that it refused the blank. README.md says that a number counts once you leave its field, a blank Refunded in a file means no refund, and other refused refunds, such as $0, get a notice.
- **Seen:** the field isn't marked, there's no notice, and the refund is still $1,000. The row is `Eve Long,350,500,1000,1100.00,1500.00,E5,`, so each amount takes someone who has given $1,400 past $1,500. The only sign is that her room and card don't change. Pressing Enter first outlines the field in red, but still brings no notice.

**4. In a French browser, the limit's message gives an example that it refuses.** This is minor. With the browser's language set to French, type 1,500 as the limit and press Enter.

- **Right:** the message shows a form that's accepted there, such as 1500.
- **Seen:** the entry is refused with "Enter an amount such as 1,500, without the $." German gets the same message for 1,200.

**More ways to the first review's bugs,** to try once they're fixed:

- Bug 1 needs no change to the rules after the limit. With its file, enter a limit of 500, type eve in "Find a supporter", press Ctrl+Z twice, and download. The row is `Eve Long,350,500,1000,1100.00,1500.00,E5,`. The same happens after picking Eve in "Someone else…".
- Bug 2 reaches names too. A supporter named True is downloaded as `'True`.

### For the owner to decide

These follow README.md, and go on from the six above.

7. **Should closing a sheet warn of a gift that wasn't added?** With bug 3's file, type $900 as Eve's gift and press Enter. The field turns red for the $, with no message. Close then drops it with no notice, and she's asked for up to $1,000 with $200 of real room.
8. **Should a limit that's typed but not entered survive a reload?** Type 500 and reload without leaving the field. The limit is $1,500 again, with no warning.
