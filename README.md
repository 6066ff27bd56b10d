# Three Asks

A page on which a campaign's finance director builds the rules that choose three suggested amounts for each supporter's letter. It has no server. Its 240 supporters are made up until you load your own, and your work is saved in the browser. It's written in Stet, whose pages are experimental, and has been tried only in Chromium.

    stet run --watch                 # serves the page, and needs Node 22.15 or later
    stet prove --thorough            # proves the claims
    stet test --thorough --scripts   # runs the tests, some of them in Chromium
    stet release                     # writes the site to site/dist

## Using it

1. Enter the **contribution limit**. The $1,500 that's there at first is only an example.
2. Build the **clauses**, or begin from a preset. A clause starts from the latest, largest or typical gift or from a set amount, scales the three amounts, spreads them apart, rounds them, or skips the letter. Each is for everyone or for one group, such as recent givers. Under each, you can follow what it did for one supporter.
3. Look at **the spread**, by amount or against the limit. Picking, changing or clearing a range shows the first page of its supporters, and keeps the list's order, search and filter.
4. Pick a **supporter** to see their reply card, their room and each step of the working, which names the amounts that came out or were added, and says why if the card is short. You can give them a gift, a refund or a pledge there, and watch the amounts change.
5. **Download** a CSV file with a row for each letter. It follows the mailing date and the rules that the page shows. A file comes only when you press its button, once for each press, and never from Enter in a field.

A number, or a mailing date that you type, counts once you press Enter or leave its field. A new friendly figure, gift or pledge needs Enter or its button. A message's example is written so that its field takes it in any language.

**A refund, gift or pledge that you type in a sheet counts, or you're told that it didn't,** unless you reload, or abandon a refund with Escape. A blank refund counts as 0. A refused field in the gift or pledge form says what it takes. If the sheet drops a gift or a monthly amount, as when you close it or turn to the working, a notice names the supporter and quotes your typing. It's never added for you. A notice that comes while the tab is hidden stays until you dismiss it.

A number in the rules, or a mailing date, that's refused stays in its field, marked in red, and stops the download. If you change something else first, the field may go back to its old value, with a notice that quotes what you typed.

Undo goes back up to 100 changes, until you reload or another tab makes a change. A tab that has missed another's save catches up before it changes or downloads anything. If the clause or supporter that you were editing has changed, or the mailing date of that supporter's list, it says so and leaves your edit out.

**A number in your rules changes only by your own entry, a preset, the page's Undo or Redo, or another tab's save.** Ctrl+Z and Ctrl+Shift+Z do what the Undo and Redo buttons do, even in a field, as they do straight after a removal or an entry. But in a search box, or amid unfinished typing, they change only that field's text, and go back no further than where the typing began. They never just rewrite another field.

## A featured amount

**Featured amount, in dollars** puts one figure on the reply cards, such as the price of a seat at a dinner. It's blank at first, which means that there's none, and is otherwise whole dollars from 1 to 1,000,000. Presets, New supporters and loading a list leave it as it is, and it doesn't become a friendly figure.

It comes last, once the card has been fitted under the limit.

- A card that already has it stays as it is.
- On a card of three, it takes the place of the nearest amount, or the smaller of two that are equally near. That may be the first, even if the card then opens above anything that they've given.
- A card of one or two amounts gains it, even with "Just leave it out".
- **It's left off a card if it would take that supporter past the limit, and off every card if it's under the smallest amount.** Those cards stay as they were.
- Someone who would get no letter without it still gets none, even if they have room for it.

While it's set, everyone's working ends with a step that says what it did, or why it did nothing. Their outcome, such as "All three fit", is what it would be without it.

## Your own list

**Load my list** reads a CSV file, which never leaves the browser. The page explains the columns and offers an example file.

**Every gift in the file counts toward the limit, whatever election it was for. Two IDs are never treated as one person,** even if they share a name or an address, so someone who's in your records under two IDs has the whole limit under each.

- The file is UTF-8, with at most 20,000 rows below its headings and 5,000 supporters. Its headings are ID, Name, Date and Amount, and optionally Refunded, Monthly, Payments left and Address, in any order or letter case. Other columns, empty rows and spaces around a cell are ignored.
- **Every column that holds anything is either read or named as ignored,** in order, beside the totals. Nothing in those counts toward the limit, and the page doesn't guess what a heading means. One with no heading is named by its number, if it holds anything. The names are saved with the list and follow Undo. A list that was saved before the page named them shows none, so load it again to check.
- Every row needs an ID and a name. It may hold a gift (Date and Amount, with any Refunded), a pledge (Monthly and Payments left), both or neither. Identical rows all count, and of two gifts on one day, the lower row is the latest.
- Rows with exactly the same ID are one supporter, and must agree on the name. Their address is the first that isn't blank. Supporters are in the order of their first rows.
- Money is written 1250, 1,250.50 or $1,250.50, and dates 2027-01-08 or 1/8/2027, month first, from 2000 to 2099. Numbers have the same ranges as in a supporter's sheet.
- A file with any problem is refused whole. The first 20 problems are listed by row and column, and the rest are counted, until you dismiss them or load again.
- A good file replaces the supporters and keeps your rules, as one step of Undo. The page shows the numbers of supporters and gifts, the totals given, refunded and pledged, and any name that different IDs share. It says so if the browser can't save the list.
- Clauses count days back from the **mailing date,** which is today at first and stays when you load another file. A gift dated after it still takes room, makes a recent giver, and can be the latest. Pledges don't change with it.
- The list and the sheet show each ID, which you can search by, and the sheet shows and takes dates for gifts.
- The download ends with ID and Address, as they were loaded, except that what a spreadsheet would run as a formula gets a '.
- New supporters, or another good file, asks before replacing your list.

## The rules that it keeps

A rule that's **proved** holds for every supporter, limit, list of clauses and featured amount. The proofs start from the rules and gifts that the page holds. That those are the ones you typed or loaded is only tested.

**Proved of every card** (`suggest`, in site/src/rules/suggestion.stet):

- No suggested amount takes a supporter past the limit, on top of their gifts, less refunds, and their pledge payments to come.
- There are at most three amounts. They're distinct and rising, and none is under the smallest amount that you set.
- A skip holds wherever it stands among the clauses. If recent givers are skipped, nobody with a gift in those days is asked, unless it was refunded in full.
- A card is short only for lack of room, unless you chose "Just leave it out". A short card already holds the smallest amount and each friendly figure above it, as far as they fit.
- The first amount is at most the supporter's largest gift, to the nearest dollar, or the smallest amount if that's more. Only the featured amount can lift it higher, or a clause that starts at a set amount, scales or spreads it past 100%, or rounds up or to the nearest.

**Proved of how a card is made,** for anyone who isn't skipped:

1. **The clauses** run from the top. Each does what "Where the brief was silent" says below: who's in its group, which gift it starts from, and what scaling and rounding give.
2. **The three amounts are put in order,** to the nearest dollar, and the first is lifted to the smallest amount if it's under that. One that isn't above the one before moves to the next friendly figure above that one, or to double that one, whichever is less. The others stay, however far apart they are.
3. **Those that fit the supporter's room are kept,** and the rest come out.
4. **A short card is filled,** unless you chose "Just leave it out". It gains all the room in whole dollars, if you chose that, and then the largest friendly figures that fit, until it has three amounts or none is left. For this alone, the smallest amount counts as a friendly figure.
5. **Any featured amount goes on the card,** unless it's more than the supporter's room or under the smallest amount. On a card of three that lacks it, it replaces the nearest amount, or the smaller of two that are equally near. A shorter card gains it. It changes nothing else: no other amount, no outcome, and not who gets a letter.

**Proved of a list that's loaded:**

- Each row is read once. It has no gift, or no pledge, only if all the cells for one are blank.
- There's one supporter for each ID, who has each gift, refund and pledge of that ID's rows exactly once, and no other. So no suggested amount takes an ID past the limit.
- Neither the order of the rows nor the mailing date changes anyone's room. Moving the mailing keeps each gift's date, amount and refund, and each pledge.
- A load keeps your rules, and the mailing date if there is one.
- Any other column that has a heading, or anything in a cell, is listed as ignored, once and in order. None that's read is. A load keeps that list, and so does moving the mailing. Showing it is only tested.

**Only the columns with the eight headings above count.** Pledges under other headings, such as "Monthly pledge" and "Payments remaining", take no room, so check the ignored columns, and the page's totals against your books. Reading the file is only tested: splitting it into rows and cells, finding its headings, and reading each sum and date. The check that refuses a missing or repeated heading is proved, and that a load runs it is tested.

**Proved of the download's text:**

- It's CSV, with its headings and then one row for each letter, in order.
- A row has that supporter's name, just their amounts, their room and the limit, and for a loaded list their ID and address. None of its amounts takes them past the limit.
- A name, an ID or an address is unchanged, except that it may gain a ' to stop a spreadsheet from running it. Which ones do is only tested: =1+1 does, and 007 doesn't. A few harmless ones do too, such as '007.

**Also proved:** the working of anyone who isn't skipped ends at the amounts on their card. Each amount is in exactly one of the chart's ranges. A gift that you add counts in full toward the limit. A refund is accepted exactly when it's from nothing up to its whole gift.

**Where the proofs stop.** They're about the source in site/src/rules, and not the page's controls or the JavaScript that the browser runs. They rely on the claims of Stet's own libraries, such as its CSV writer. They say that an answer is right, and not that there always is one. Working out a card is proved not to crash, unless someone's gifts and pledges are too large to add up, and elsewhere that's only tested.

**Checked by the compiler:** only two parts of the page have code that downloads: the bar at its top, and the guide to a list's file.

**Checked as it runs:** each number is in its range, and each refund is within its gift, as it's typed or loaded. A working with no step for a featured amount is for a card that has none.

**Only tested:**

- The controls: that each changes the right thing, saving, two tabs, Undo and its keys, where a new gift is listed, and that presets and New supporters keep the featured amount.
- Typing: that what's typed in a sheet counts or brings a notice, with each way of leaving it, and that each message's example is accepted, in nine languages.
- Loading: that a good file is accepted and a refused one changes nothing, its size limits and list of problems, each supporter's name, address and place in the list, that the lower row is the latest, shared names, and asking before a list is replaced.
- Downloading: that a file comes once for each press and never otherwise, follows your newest changes, waits for a refused number or date, and has the right words as headings.
- All that the page shows, such as the charts' counts, the list's pages, the totals, and the working's words and which steps it has.

Most of those tests use figures that were worked out by hand. Downloads are also compared with a plain model of the rules, for all 240 supporters under each preset, for random campaigns and for random files. REVIEWS.md lists what a review found that the tests missed.

## What the owner has decided

1. **A tie at most doubles.** With only $25, $50 and $100 listed, the steady appeal asks a $100 giver for $100, $200 and $400. Amounts that the clauses set apart have no ceiling but the limit, and nor does a featured amount.
2. **A card has three amounts whenever three can be found,** unless you choose to leave amounts out. Someone who gave $750 and has $750 of room is asked for $350, $500 and $750. The outcome is still "Trimmed to fit".
3. **The smallest amount counts as a friendly figure for filling a card,** but not for rounding or ties. If it's $110, a large giver with $120 of room is asked for $110.
4. **A gift that was refunded in full doesn't make a recent giver.** Someone with no other gift is treated as yet to give, even if it was yesterday and recent givers are skipped.
5. **The number fields refuse a $.** They follow the browser's language, as in 1500,00. Only the friendly figures take a $.
6. **Presets don't ask first, and nor does New supporters while the supporters are made up.** Saved work gets no more protection. Undo is gone after a reload, and a browser that's killed can lose a minute of saves.
7. **Someone without room for the featured amount still gets their letter,** with their usual card. Their working says why.
8. **A featured amount under the smallest amount is accepted, and goes on no card.** The page says so under the field.

## Limits

The owner has decided to leave these as they are.

- **A few harmless cells gain a ' in the download,** such as the ID '007, the name True, or a line of an address that begins with a dash.
- **Ditto marks can join two rows.** A lone " in a cell, with another below it, makes one cell of all that's between them, as CSV says. The lower row's gift can then be lost, and the only sign is the totals.
- **IDs or names that nearly match aren't pointed out.** A1 and a1 are two people, each with the whole limit, and names that differ by a space aren't listed as shared.
- **A mailing date that has passed brings no warning.** It stays for the next file, and clauses count back from it.
- **The warning about unreadable work goes at your first change.** Saved work that can't be read gives way to the sample and its $1,500 limit, so enter your limit again before anything else.
- **A reload drops what you haven't entered,** with no notice. So does leaving the page.
- **A refund can bring a needless notice.** If you type in a refund, put its text back and close the sheet, a notice says that it wasn't entered, though the refund stands.

## Where the brief was silent

- There's one limit, for the whole campaign. The page knows no election law.
- A refund belongs to one gift, and can't be more than it. A gift counts for what's left of it, so one that was refunded in full isn't anyone's latest gift, and doesn't make them a recent giver.
- A pledge counts for all its payments to come. Those that have been made are gifts.
- Of two gifts on one day, the latest is the one that's listed first, which is the one that was added last.
- A lapsed giver has given, but not in those days. A large giver has one gift of at least that size, after its refund.
- The typical gift is the median. Of two middle gifts, it's the smaller.
- Made-up gifts are dated in days before the mailing, so they don't age. "In the last 14 days" includes the 14th.
- Everyone begins at the smallest amount, so someone whom no clause starts still gets a letter.
- Scaling is to the nearest cent, with half a cent going up, and stops at $1,000,000,000.
- Letters ask for whole dollars. Every multiple of $500 is friendly, and halfway rounds up. That includes $0, so a small amount can round to nothing before it's lifted to the smallest amount.

For a loaded list:

- The mailing date, and a gift's date in the sheet, are from 2000 to 2099 too. A new gift is dated on the mailing at first. Once New supporters has replaced a list, the next list's mailing date is today again.
- The totals and shared names are those of the list as it stands, so they follow what you change in a sheet, and are still there after a reload.
- An ID's rows must have exactly the same name, letter case included. In telling you of a name that different IDs share, letter case is ignored.
- A Refunded with no gift in its row is half a gift, even if it's 0. A row with something only in an ignored column isn't empty, so it needs an ID and a name.
- Money has at most two decimal places, so 12.5 is $12.50, and 10.500 and .50 are refused.
- Empty rows don't count toward the 20,000, and may come before the headings. If the headings are wrong, or there are too many rows, only that is listed.
- A row whose quotes are out of place, or that isn't UTF-8, is a problem even if that's in an ignored column.
- The download keeps 007 as it is, but a spreadsheet that opens it may still show 7, unless you import that column as text.
- The whole campaign has to fit in the 5 MB or so that a browser gives a site. A file of 20,000 rows, each with a gift and a pledge, and with long IDs and addresses, takes about half of that.

## The code

site/src/rules has the rules, with no vars or views. A file goes through list_file.stet, list_row.stet and roster.stet there. Every gift is kept as its age in days at the mailing, which is negative for a later one, so the clauses treat loaded and made-up gifts alike, and moving the mailing changes every age. A `Suggestion` keeps the card from before the featured amount as `fitted`, which the outcome goes by, and the one that's sent as `amounts`. site/src/desk.stet has the state, and site/src/views draws it. site/src/typing.stet knows what has been typed and not entered, and keeps the browser's own undo to that. The page tests share the six supporters in site/src/office.tests. site/src/downloads.tests presses Enter in every field, and runs in Chromium, which sends a form at some keys where the simulated browser doesn't. The plain model is site/src/rules/model.tests, with random_lists.tests for files. It and each `spec fn` repeat the rules on purpose, so don't merge them with the code.

The page uses Stet's look, data_table, sortable, undo, icons, dialog, menus, tabs, toasts, tooltips, shortcuts, combobox and uploads' file button. It has no upload queue, since nothing is sent. It leaves out extra/panes, since the clauses need one width and the two columns merge on a narrow screen. The ledger and the gifts in a supporter's sheet are a sum and a few rows of fields, with nothing to sort or filter, so they're plain lists and not data tables. So are a file's problems, ignored columns and shared names, which are only read in order. This copy of Stet has no part for charts, so those are HTML and CSS.
