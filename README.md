# Three Asks

A page on which a campaign's finance director builds the rules that choose three suggested amounts for each supporter's letter. It has no server. Its 240 supporters are made up, and your work is saved in the browser. It's written in Stet, whose pages are experimental, and has been tried only in Chromium.

    stet run --watch                 # serves the page, and needs Node 22.15 or later
    stet prove --thorough            # proves the claims
    stet test --thorough --scripts   # runs the tests, some of them in Chromium
    stet release                     # writes the site to site/dist

## Using it

1. Enter the **contribution limit**. The $1,500 that's there at first is only an example.
2. Build the **clauses**, or begin from a preset. A clause starts from the latest, largest or typical gift or from a set amount, scales the three amounts, spreads them apart, rounds them, or skips the letter. Each is for everyone or for one group, such as recent givers. Under each, you can follow what it did for one supporter.
3. Look at **the spread**, by amount or against the limit.
4. Pick a **supporter** to see their reply card, their room and each step of the working. You can give them a gift, a refund or a pledge there, and watch the amounts change.
5. **Download** a CSV file with a row for each letter.

What you type counts once you press Enter or leave the field. Undo goes back up to 100 changes, until you reload or another tab makes a change.

## The rules that it keeps

These are **proved** of `suggest`, in site/src/rules/suggestion.stet, for every supporter, limit and list of clauses.

- A supporter's gifts, less their refunds, plus their pledge payments to come, plus any one suggested amount, is never more than the limit.
- There are at most three amounts. They're distinct and rising, and none is under the smallest amount that you set.
- Anyone who isn't skipped has three amounts before the limit is applied, and keeps each one that fits. So they get fewer than three only when the largest doesn't fit. That the clauses arrive at the right three is only tested.
- A skip holds wherever it stands in the list. If recent givers are skipped, nobody with a gift in those days is asked, unless it was refunded in full. Who's in the other groups is only tested.

It's also proved that rounding gives a friendly figure and never goes down when it should go up or the reverse, that a starting gift is what was kept of one of the supporter's own gifts, and that each amount is in exactly one of the chart's ranges. The proofs cover calls that return, and it's only tested that none panics.

The rest is **only tested**, mostly against figures that were worked out by hand: which gift is the largest or typical, scaling, which figure is nearest, what replaces an amount that doesn't fit, saving, Undo, and everything that the page draws or downloads.

## Where the brief was silent

- There's one limit, for the whole campaign. The page knows no election law.
- A refund belongs to one gift, and can't be more than it. A gift counts for what's left of it, so one that was refunded in full isn't anyone's latest gift, and doesn't make them a recent giver.
- A pledge counts for all its payments to come. Those that have been made are gifts.
- The typical gift is the median. Of two middle gifts, it's the smaller.
- Gifts are dated in days before the mailing, so they don't age. "In the last 14 days" includes the 14th.
- Everyone begins at the smallest amount, so someone whom no clause starts still gets a letter.
- Letters ask for whole dollars. If two amounts tie, the later moves up to the next friendly figure. Every multiple of $500 is friendly, and halfway rounds up.
- Amounts that don't fit are replaced by at most one other, which is the largest friendly figure that fits, all the room, or none, as you choose. So a large giver with $120 of room is asked for $100, and not for three small sums.

## The code

site/src/rules has the rules, with no vars or views. site/src/desk.stet has the state, and site/src/views draws it. The page tests share the six supporters in site/src/office.tests.

The page uses Stet's look, data_table, sortable, undo, icons, dialog, menus, tabs, toasts, tooltips, shortcuts and combobox. It leaves out extra/panes, since the clauses need one width and the two columns merge on a narrow screen. The ledger and the gifts in a supporter's sheet are a sum and a few rows of fields, with nothing to sort or filter, so they're plain lists and not data tables. This copy of Stet has no part for charts, so those are HTML and CSS.
