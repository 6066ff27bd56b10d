# Three Asks

A fundraising letter comes with a reply card that suggests three amounts to give. Three Asks is a web page on which a campaign's finance director builds the rules that choose those amounts for each supporter. It starts from what each person has given, and never suggests a sum that would take them past the contribution limit. The result is a CSV file for a mail merge.

The page has no server. Your list never leaves the browser, and your work is saved there. It's written in Stet, whose pages are experimental, and it has been tried only in Chromium.

## From a list to the mail-merge file

With Stet and Node 22.15 or later, run this in the project's folder, and open http://127.0.0.1:8080.

    stet run --watch

A first visit shows 240 made-up supporters, a limit of $1,500 and the "Steady appeal" rules. Leave the limit and the rules as they are for this example.

1. Open **What the file needs**, and press **Download an example file**. It holds:

       ID,Name,Date,Amount,Refunded,Monthly,Payments left,Address
       A101,Maya Okafor,2026-09-14,250,,,,"12 Hill St, Apt 3"
       A101,Maya Okafor,11/3/2026,"$1,000.00",400,,,
       A102,Luis Moreno,2026-10-01,25,,25,6,80 Canal Rd
       A103,June Park,,,,50,4,7 Mill Lane
       A104,Sam Whitlock,,,,,,41 Bay Ave

2. Press **Load my list**, and choose that file.
3. Set the **Mailing date** to February 1, 2027, and press Enter.
4. Press **Download for mail merge**. You get:

       Name,Amount 1,Amount 2,Amount 3,Room left,Limit,ID,Address
       Maya Okafor,250,350,500,650.00,1500.00,A101,"12 Hill St, Apt 3"
       Luis Moreno,25,35,75,1325.00,1500.00,A102,80 Canal Rd
       June Park,25,35,75,1300.00,1500.00,A103,7 Mill Lane
       Sam Whitlock,25,35,75,1500.00,1500.00,A104,41 Bay Ave

Click Maya's name to open her *sheet*, whose *working* shows each step that led to her card. She has given $1,250 and had $400 back, which leaves her $650 of *room* under the limit. The rules start from her typical gift of $250, spread it to $250, $375 and $625, and round those to $250, $350 and $750. There's no room for $750, so she's offered $500 instead.

For a real mailing, **enter your own contribution limit,** since the $1,500 is only an example. Then pick a preset or build your own clauses, load your list, look at any columns that it ignored, and check its totals against your books.

## What is proved, and what is only tested

A rule that's proved holds for every supporter, limit, list of clauses and featured amount. These three come first:

- **No suggested amount takes a supporter past the limit,** on top of their gifts, less refunds, and their pledge payments to come.
- **A card has at most three amounts, which are distinct and rising.**
- **A card is short only for lack of room,** unless you chose "Just leave it out". A short card already holds the smallest amount and each friendly figure above it, as far as they fit.

**Also proved of every card:**

- The clauses, the three steps after them and the featured amount give just the card that [the rules](#the-rules) below describe. That includes who's in each group, who's skipped, which gift a clause starts from, and what scaling and rounding give.
- No amount is under the smallest amount that you set.
- The first amount is at most the supporter's largest gift, to the nearest dollar, or the smallest amount if that's more. Only the featured amount can lift it higher, or a clause that starts at a set amount, scales or spreads it past 100%, or rounds up or to the nearest.
- The working of anyone who isn't skipped ends at the amounts on their card, and each amount is in exactly one of the chart's ranges.
- A gift that you add counts in full toward the limit, and a refund is accepted exactly when it's from nothing up to its whole gift.

**Proved of a list that's loaded:**

- Each row is read once. It has no gift, or no pledge, only if all the cells for one are blank.
- Each ID is one supporter, who has each gift, refund and pledge of that ID's rows exactly once, and no other. So no suggested amount takes an ID past the limit.
- Neither the order of the rows nor the mailing date changes anyone's room. Moving the mailing keeps each gift's date, amount and refund, each pledge, and the ignored columns.
- A load keeps your rules and any mailing date. Changing to made-up supporters keeps your rules, and drops the mailing date and the ignored columns.
- Every column that has a heading or holds anything is either read or listed as ignored, and never both. They're listed once each and in order, and a load keeps that list.
- The check of the headings lets no file through with one that's missing or repeated. That a load runs it is only tested.

**Proved of the download's text:** it's CSV, with its headings and then one row for each letter, in order. Each row has just the cells that [The download](#the-download) lists, for the right supporter, and none of its amounts takes them past the limit. A name, an ID or an address changes at most by gaining a '. Which ones gain it is only tested.

**The proofs stop** at the source in site/src/rules. They don't cover the page's controls or the JavaScript that the browser runs, and they rely on the claims of Stet's own libraries, such as its CSV writer. They say that an answer is right, and not that there always is one. Working out a card is proved not to crash, unless someone's gifts and pledges are too large to add up, and elsewhere that's only tested.

The compiler checks that only the bar at the top and "What the file needs" can start a download. As the page runs, it checks that each number that's typed or loaded is in its range, and that each refund is within its gift.

**Everything else is only tested.** That covers:

- That the rules and gifts that the page holds are the ones you typed or loaded.
- Reading a file: splitting it into rows and cells, finding its headings, and reading each sum and date.
- A file's size limits, which files are refused, each supporter's name, address and place in the list, and that the lower row is the latest.
- That each control changes the right thing, and where a new gift is listed.
- Typing and its notices, Undo and its keys, saving, and two tabs.
- When a download comes, that it follows your newest changes, and the words of its headings.
- All that the page shows, such as the charts' counts, the totals, shared names, ignored columns, and the working's words and steps.

Most tests use figures that were worked out by hand. Downloads are also compared with a plain model of the rules, for all 240 supporters under each preset, for random campaigns and for random files.

## The rules

### Gifts, refunds and pledges

- There's one limit, for the whole campaign, and the page knows no election law. Every gift counts toward it, whatever election it was for.
- A refund belongs to one gift, and is from nothing up to the whole of it. A blank refund counts as 0.
- A gift counts for what's left after its refund. One that was refunded in full isn't anyone's latest gift, and doesn't make a recent giver. Someone with no other gift is yet to give, even if that one was yesterday.
- A pledge counts for all its payments to come. Those that have been made are gifts.
- Made-up gifts are dated in days before the mailing, so they don't age.

### Clauses

Everyone begins with three amounts equal to the *smallest amount*, which you set under **Always last**, so someone whom no clause starts still gets a letter. The clauses then run from the top, each on the amounts that the one before left. Under each, you can follow what it did for one supporter. A preset replaces the clauses without asking.

A clause does one of these:

- It **starts** from a set amount, or from the latest, largest or typical gift. The typical gift is the median, or the smaller of two middle gifts. Of two gifts on one day, the latest is the one that the sheet lists first, which is the one that was added last, or the lower row of a file.
- It **scales** all three amounts by one percentage, or **spreads** them by one each. That's to the nearest cent, with half a cent going up, and stops at $1,000,000,000.
- It **rounds** to a *friendly figure*, which is one that you list or any multiple of $500. Halfway rounds up. $0 is friendly too, so a small amount can round to nothing.
- It **skips** the letter. A skip holds wherever it stands among the clauses.

Each clause is for everyone or for one group. A recent giver has a gift in the last so many days, and "the last 14 days" includes the 14th. A lapsed giver has given, but not in those days. A large giver has one gift of at least that size.

### From the clauses to the card

Letters ask for whole dollars. Three steps follow the clauses, for anyone who isn't skipped.

1. **The amounts are put in order,** to the nearest dollar, and the first is lifted to the smallest amount if it's under that. One that isn't above the one before is a tie. It moves to the next friendly figure above that one, or to double that one, whichever is less. So with only $25, $50 and $100 listed, the steady appeal asks a $100 giver for $100, $200 and $400. Amounts that the clauses set apart stay, however far apart they are.
2. **Those that fit the supporter's room are kept,** and the rest come out.
3. **A short card is filled,** unless you chose "Just leave it out" for an amount that doesn't fit. It gains all the room in whole dollars, if you chose that, and then the largest friendly figures that fit, until it has three amounts or none is left. So someone who gave $750 and has $750 of room is asked for $350, $500 and $750, and their outcome is still "Trimmed to fit". The smallest amount counts as a friendly figure here, though not for rounding or ties. If it's $110, a large giver with $120 of room is asked for $110.

### The featured amount

**Featured amount, in dollars** puts one figure on the cards, such as the price of a seat at a dinner. It's blank at first, which means that there's none, and is otherwise whole dollars from 1 to 1,000,000. Presets, New supporters and loading a list leave it as it is, and it doesn't become a friendly figure.

It comes last, after the three steps above.

- A card that already has it stays as it is.
- On a card of three, it takes the place of the nearest amount, or the smaller of two that are equally near. That may be the first, and it may be far above anything that they've given.
- A card of one or two amounts gains it, even with "Just leave it out".
- It's left off where it would take a supporter past the limit. They still get their letter, with their usual card.
- If it's under the smallest amount, it's accepted but goes on no card, and the page says so under the field.
- It changes no other amount, and no outcome such as "All three fit". Someone who would get no letter without it still gets none, even if they have room for it.

While it's set, everyone's working ends with a step that says what it did, or why it did nothing.

### Your own list

**Load my list** reads a CSV file in UTF-8, with at most 20,000 rows below its headings and 5,000 supporters. A good file replaces the supporters and keeps your rules, as one step of Undo. The page asks before another good file or **New supporters** replaces your list, but doesn't ask about made-up supporters.

**Columns**

- The headings are ID, Name, Date and Amount, and optionally Refunded, Monthly, Payments left and Address, in any order or letter case.
- **Nothing in any other column counts,** and the page doesn't guess what a heading means. So pledges under "Monthly pledge" and "Payments remaining" take no room.
- Each ignored column is named beside the totals, in order. One with no heading is named by its number, if it holds anything. The names are saved with the list and follow Undo. A list that an older version of the page saved names none, so load it again to check.

**Rows**

- Every row needs an ID and a name, even one that has something only in an ignored column. It may hold a gift (Date and Amount, with any Refunded), a pledge (Monthly and Payments left), both or neither. A Refunded with no gift in its row is a problem, even if it's 0.
- Identical rows all count. Spaces around a cell are ignored, and so are empty rows, which don't count toward the 20,000 and may come before the headings.
- Money is written 1250, 1,250.50 or $1,250.50, with at most two decimal places. So 12.5 is $12.50, and 10.500 and .50 are refused. Numbers have the same ranges as in a supporter's sheet.
- Dates are written 2027-01-08 or 1/8/2027, month first. Every date is from 2000 to 2099, whether it's in a file, in a sheet or the mailing date. A device whose own date isn't can't load a list.

**Supporters**

- Rows with exactly the same ID are one supporter, and must have exactly the same name, letter case included. Their address is the first that isn't blank. Supporters are in the order of their first rows.
- **Two IDs are never treated as one person,** even if they share a name or an address. So someone who's in your records under two IDs has the whole limit under each.
- The page shows the numbers of supporters and gifts, the totals given, refunded and pledged, and any name that different IDs share, in any letter case. These follow what you change in a sheet, and are still there after a reload.
- The list and the sheet show each ID, which you can search by.

**Problems**

- A file with any problem is refused whole, and changes nothing. The first 20 problems are listed by row and column, and the rest are counted, until you dismiss them or load again. If the headings are wrong, or there are too many rows, only that is listed.
- A row whose quotes are out of place, or that isn't UTF-8, is a problem even if that's in an ignored column.

**Known limits**

- Ditto marks can join two rows. A lone " in a cell, with another below it, makes one cell of all that's between them, as CSV says. The lower row's gift can then be lost, and the only sign is the totals.
- IDs or names that nearly match aren't pointed out. A1 and a1 are two people, and names that differ by a space aren't listed as shared.

### The mailing date

For a loaded list, clauses count days back from the mailing date. It's today at first, and stays when you load another file. Once New supporters has replaced a list, the next list's date is today again. A gift that's dated after it still takes room, makes a recent giver, and can be the latest. Pledges don't change with it.

**Known limit:** a mailing date that has passed brings no warning.

### The spread and the sheet

**The spread** charts the cards by amount or against the limit. Picking, changing or clearing a range shows the first page of its supporters, and keeps the list's order, search and filter.

A supporter's sheet shows their reply card, their room and the working, which names the amounts that came out or were added, and says why if the card is short. Under **Gifts and pledges** you can give them a gift, a refund or a pledge. For a loaded list, gifts are shown and entered by date, and a new one is dated on the mailing at first.

### The download

The file has a row for each letter, and follows the mailing date and the rules that the page shows. A row has the name, the amounts, the room and the limit, and for a loaded list the ID and the address. A name, an ID or an address that a spreadsheet would run as a formula, such as =1+1, gains a '.

A file comes only when you press its button, once for each press, and never from Enter in a field.

**Known limits**

- A few harmless cells gain a ' too, such as the ID '007, the name True, or a line of an address that begins with a dash.
- The file keeps 007 as it is, but a spreadsheet may still show 7, unless you import that column as text.

### Typing

- A number, or a mailing date that you type, counts once you press Enter or leave its field. A new friendly figure, gift or pledge needs Enter or its button.
- The number fields follow the browser's language, as in 1500,00, and refuse a $. Only the friendly figures take one. A message's example is written so that its field takes it in any language, which is tested in nine.
- **A number in the rules, or a mailing date, that's refused stops the download.** It stays in its field, marked in red. If you change something else first, the field may go back to its old value, with a notice that quotes what you typed.
- **A refund, gift or pledge that you type in a sheet counts, or you're told that it didn't,** unless you abandon a refund with Escape. A refused field in the gift or pledge form says what it takes.
- If the sheet drops a gift or a monthly amount, as when you close it or turn to the working, a notice names the supporter and quotes your typing. It's never added for you. A notice of dropped typing that comes while the tab is hidden stays until you dismiss it.

**Known limits**

- Reloading or leaving the page drops what you haven't entered, with no notice.
- If you type in a refund, put its text back and close the sheet, a notice says that it wasn't entered, though the refund stands.

### Undo

Undo goes back up to 100 changes, until you reload or another tab makes a change.

Ctrl+Z and Ctrl+Shift+Z do what the Undo and Redo buttons do, even in a field, as they do straight after a removal or an entry. But in a search box, or amid unfinished typing, they change only that field's text, and go back no further than where the typing began. They never just rewrite another field. So **a number in your rules changes only by your own entry, a preset, the page's Undo or Redo, or another tab's save.**

### Saving, and two tabs

A tab that has missed another's save catches up before it changes or downloads anything. If the clause or supporter that you were editing has changed, or the mailing date of that supporter's list, it says so and leaves your edit out.

**Known limits**

- The whole campaign has to fit in the 5 MB or so that a browser gives a site, and the page says so if your list can't be saved. A file of 20,000 rows, each with a gift and a pledge, and with long IDs and addresses, takes about half of that.
- There's no backup, and a browser that's killed can lose a minute of saves.
- Saved work that can't be read gives way to the sample and its $1,500 limit. The warning about that goes at your first change, so enter your limit again before anything else.

## Working on the code

    stet prove --thorough            # proves the claims
    stet test --thorough --scripts   # runs the tests, some of them in Chromium
    stet release                     # writes the site to site/dist

**The code is in site/src.**

- rules/ has the rules, with no vars or views. Begin at `suggest`, in suggestion.stet, which makes every card. Its answer has the card from before the featured amount as `fitted`, and the one that's sent as `amounts`.
- A file goes through list_file.stet, list_row.stet and roster.stet there. Every gift is kept as its age in days at the mailing, which is negative for a later one. So the clauses treat loaded and made-up gifts alike, and moving the mailing changes every age.
- desk.stet has the state, and views/ draws it. typing.stet knows what has been typed and not entered, and undo_keys.stet decides who gets Ctrl+Z.
- A new field for a number in the rules has to be a `GatedInput`, from views/download_gate.stet, so that a refused entry stops the download.

**A test is beside the rule or the view that it's about,** so a refused limit is in views/limit_field.tests. Subjects that span the page have files of their own in site/src: undo.tests, saving.tests, two_tabs.tests, featured_amount.tests, download_contents.tests and download_presses.tests. The first screen and the layout are in app.tests. The page tests' shared helpers are in office.tests, and the shared lists are in rules/files.tests.

The plain model is rules/model.tests, with random_lists.tests for files. They and each `spec fn` repeat the rules on purpose, so don't merge them with the code.

The page uses Stet's look, data_table, sortable, undo, icons, dialog, menus, tabs, toasts, tooltips, shortcuts, combobox and uploads' file button. It has no upload queue, since nothing is sent. It leaves out extra/panes, since the clauses need one width and the two columns merge on a narrow screen. The ledger and the gifts in a supporter's sheet are a sum and a few rows of fields, with nothing to sort or filter, so they're plain lists and not data tables. So are a file's problems, ignored columns and shared names, which are only read in order. This copy of Stet has no part for charts, so those are HTML and CSS.
