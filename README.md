# Publishable Moderation Figures

`figures` is a command that makes a dating service's quarterly public table of complaints. It reads cases from a moderation server and outcomes from an appeals server, follows merges and reversals up to a cutoff, and counts the cases by region, reason and decision. It hides small counts and the cells that would give them away by subtraction, and explains each hidden cell in a private file.

## Publishing a quarter

From the top of a checkout, these commands build the program and run it on a made-up quarter. Python plays both servers, from the records in example/.

    python3 -m http.server 8000 --bind 127.0.0.1 --directory example &
    stet release -o out/figures
    export MODERATION_URL=http://127.0.0.1:8000 MODERATION_TOKEN=example
    export APPEALS_URL=http://127.0.0.1:8000 APPEALS_TOKEN=example
    out/figures 2026-Q4 --cutoff 2027-01-07T00:00:00Z --public table.csv --private why.csv
    kill $!

table.csv is for the public. It has a column for each region, and a row for each reason and decision:

    quarter,cutoff,reason,decision,North,South,total
    2026-Q4,2027-01-07T00:00:00Z,spam,upheld,hidden,hidden,10
    2026-Q4,2027-01-07T00:00:00Z,spam,dismissed,hidden,hidden,6
    2026-Q4,2027-01-07T00:00:00Z,spam,undecided,0,0,0
    2026-Q4,2027-01-07T00:00:00Z,total,all,6,10,16

why.csv has the true counts. Only its owner can read it, or else there's a warning:

    quarter,cutoff,reason,decision,region,count,why hidden
    2026-Q4,2027-01-07T00:00:00Z,spam,upheld,North,5,protects the small count at spam / dismissed / North
    2026-Q4,2027-01-07T00:00:00Z,spam,upheld,South,5,protects the small count at spam / dismissed / North
    2026-Q4,2027-01-07T00:00:00Z,spam,dismissed,North,1,fewer than 5 cases
    2026-Q4,2027-01-07T00:00:00Z,spam,dismissed,South,5,protects the small count at spam / dismissed / North

For a real quarter, use your servers' addresses and tokens. If you move the program, keep the files in out/ together.

A count from 1 to 4 is *small*. `--threshold 10` would make that 1 to 9, and the threshold has to be at least 3. A *plain cell* is one reason, one decision and one region.

### Before you publish

- **Publish a quarter only once.** Two tables of it, with different options or from different versions of the command, can give each other away. The command never replaces a file that has other contents, but it can't know of one that was saved elsewhere.
- **Quote only the table.** Never add a total, or fill in a percentage, from the private counts.
- **Heed any warning of a tiny region,** which is one whose total is small. If Islet has one case, its column has zeros in all the other rows, so anyone who knows that a neighbor was complained about learns why, and the outcome. The files are still saved. Have the region listed under a larger one on the moderation server, delete both files, and run the command again. A larger region gets no warning, though its zeros tell as much if all its cases are alike.

      figures: warning: Islet has very few cases, so its zeros may tell what its cases were about

- **Hiding only keeps out a reader who adds and subtracts.** One who knows how the hidden cells are chosen can [sometimes work them out](#which-reader-is-kept-out).

### If the command fails

It's safe to repeat a run that failed or was interrupted.

| Exit code | Meaning |
|-|-|
| 1 | A listing is unavailable, incomplete or inconsistent. |
| 2 | An option or a setting is wrong. |
| 3 | A file couldn't be saved. |
| 4 | The quarter is too thinly spread, and neither file is saved. That means that no plain cell is above 1, and the number of cases is at least the threshold less one. A table with subtotals would tell a reader that each hidden count is 1, and one without is refused too. |

## Totals by reason and by decision

`--subtotals` adds each reason's total below its rows, and each decision's total at the end. Their figures are hidden and explained like the others.

    quarter,cutoff,reason,decision,North,South,total
    2026-Q4,2027-01-07T00:00:00Z,spam,upheld,hidden,hidden,10
    2026-Q4,2027-01-07T00:00:00Z,spam,dismissed,hidden,hidden,6
    2026-Q4,2027-01-07T00:00:00Z,spam,undecided,0,0,0
    2026-Q4,2027-01-07T00:00:00Z,spam,all,6,10,16
    2026-Q4,2027-01-07T00:00:00Z,total,upheld,hidden,hidden,10
    2026-Q4,2027-01-07T00:00:00Z,total,dismissed,hidden,hidden,6
    2026-Q4,2027-01-07T00:00:00Z,total,undecided,0,0,0
    2026-Q4,2027-01-07T00:00:00Z,total,all,6,10,16

The command prefers to hide plain cells, but it sometimes hides a total that could have been shown. It only promises to show these:
1. The quarter's total, unless it's small or no plain cell is above 1.
2. The three decisions' totals, if none is small, and each that isn't zero has a plain cell above 1.
3. The whole total column, if nothing in it is small, and each row of plain cells is all zeros or has one above 1.

## Percentages

`--percent` adds a last column, which gives each row's total as a percentage of all the cases with that reason, undecided ones included. In the `total` rows, it's a percentage of the quarter's cases. Each is rounded to the nearest tenth, with a half going up, so a reason's three may not add up to 100.

    quarter,cutoff,reason,decision,North,South,total,percent
    2026-Q4,2027-01-07T00:00:00Z,spam,upheld,hidden,hidden,10,62.5
    2026-Q4,2027-01-07T00:00:00Z,spam,dismissed,hidden,hidden,6,37.5
    2026-Q4,2027-01-07T00:00:00Z,spam,undecided,0,0,0,0.0
    2026-Q4,2027-01-07T00:00:00Z,total,all,6,10,16,100.0

A percentage can give a hidden count away, as `3.8` beside a total of 52 would tell of 2 cases. So one is only given if it follows from the figures that are shown, and the rest are `n/a`. `--percent` usually leaves fewer reasons without a percentage when it's given with `--subtotals`.

## Which reader is kept out

The reader who is kept out has one table, adds and subtracts its numbers, and knows nothing else of a hidden count but that it isn't zero. For that reader, every hidden figure has at least two possible counts, though there may be no more than two. So has a reason's small count with its three decisions added together, in one region or in all. Other sums of hidden cells, such as all those in one row, can be worked out even if they're small.

The choice of hidden cells depends on the counts, so a reader who knows the method can try it on each possible table. Seven tables agree with these numbers, but only the true one would have had these cells hidden:

| | A | B | C | total |
|-|-|-|-|-|
| upheld | 7 | 12 | 9 | 28 |
| dismissed | 9 | hidden (4) | hidden (7) | 20 |
| undecided | 6 | hidden (12) | hidden (1) | 19 |
| total | 22 | 28 | 17 | 67 |

## What the servers send

`GET /cases` on the moderation server and `GET /appeals` on the appeals server list every record, of all quarters. Each takes its token as a bearer token, and responds with a page:

    {"as_of": "2027-01-08T06:00:00Z", "total": 1200, "items": […], "next": "abc"}

The next page is at `?cursor=abc`, and the last has `"next": null`. All pages come from one snapshot, which was taken at `as_of` and has `total` records. A listing is incomplete if its snapshot is older than the cutoff or changes between pages, an id is repeated, a page before the last is empty, or the records don't add up to `total`.

A case has all of its moderators' decisions, each `upheld` or `dismissed`. `merged` is null unless it was merged.

    {"id": "c7", "opened_at": "2026-11-01T09:00:00Z", "region": "North", "reason": "spam",
     "decisions": [{"verdict": "upheld", "at": "2026-11-02T09:00:00Z"}],
     "merged": {"into": "c3", "at": "2026-11-03T09:00:00Z"}}

An appeal is listed once it's decided, as `affirmed`, `reversed_to_upheld` or `reversed_to_dismissed`.

    {"id": "a1", "case_id": "c7", "outcome": "reversed_to_dismissed", "decided_at": "2027-01-05T09:00:00Z"}

## How long it takes

Three million complaints take about 13 seconds and 1.6 GB of memory. Hiding takes longer the more cells there are, and the more of them are 1:

| Regions by reasons | Usually | Slowest without subtotals | Slowest with them |
|-|-|-|-|
| 250 by 40 | under a second | under a second | under a second |
| 3,000 by 40 | a few seconds | 6 seconds | 20 seconds |
| 1,000 by 300 | a few seconds | 20 seconds | 45 seconds |

Those are the slowest of 13 kinds of table, but for a contrived one at 1,000 by 300, with 2s along its diagonal, 1s above and zeros below. It takes a minute and a half, or three with subtotals.

## What's proved and what's tested

The proofs start from the options and the servers' records as they were read, and are about what's saved if a run gets that far. That it does get that far is only tested. A table *fits* if the reader who adds and subtracts can't rule it out.

These rules are proved:
- **The listings.** No file is saved until both have been accepted. One is only accepted if all its pages give the same `as_of` and `total`, `as_of` isn't before the cutoff, and it has `total` different records.
- **The cases.** Complaints that were merged by the cutoff are one case. It has the quarter of the first of them, and the region and reason of the one that the others were merged into. Its decision is the latest decision or reversal on any of them, at or before the cutoff. One that was heard on appeal by then is never counted as undecided. Merges and appeals are refused exactly when they don't fit together, in the ways that NOTES.md lists.
- **A thinly spread quarter.** Once its cases have been joined, a quarter is refused exactly when the rule for exit code 4 says, and then no file is saved.
- **The table.** Read back as CSV, it has only its labels, its figures and any percentages. Each figure is either the word `hidden`, or the true number of cases, and then that number isn't small. Every case has a row and a column. A reason named `total`, or a region that's named like another column, is marked, as in `total (reason)`.
- **The percentages.** Each that's given is the true one, rounded, and would be the same in every table that fits. The option changes no figure in the other columns, nor which are hidden. A row whose reason has cases gets a percentage if none of that reason's totals is hidden. With subtotals, it's enough that its own total and the one that it's a share of are shown.
- **The explanation.** Below its titles, it has one line for each hidden cell and no others. The line has the cell's labels, its true count and why it's hidden.
- **The tiny regions.** A successful run picks just those regions to warn of, in the columns' order. Writing the warnings is only tested.
- **The options.** Each is used as it was read, each file goes where it was told to, and the cutoff isn't before the quarter's end.
- **The files.** The table is only saved after its explanation, and saving only succeeds once each file has been written, or found with the right contents. A new explanation is written so that only its owner can read it, on a disk that keeps permissions. New or not, it's seen to be private before the table is saved, or else there's a warning. No other file's permissions are changed, nor those of one with other contents. The explanation is only removed if it turned out to be in the table's place, and then no table is saved.

The search for cells to hide isn't proved, so its answer is checked on every run. If a check failed, the command would stop with exit code 101 and save nothing. These rules are proved of any table that passes:
- **No hidden count can be worked out.** For each, and for each reason's small count, another table fits that has a different count there.
- **Without subtotals, no row or column has exactly one hidden cell.**
- **A zero is never hidden.**
- **A count that isn't small is only hidden along with a small one,** which its explanation names. Without subtotals, the two are on one ring of hidden cells, around which a case could be moved unseen. With them, some table fits in which both differ. Neither means that the count had to be hidden.

With subtotals, every run also checks the three promises, and that no sum across the regions, the decisions or the reasons has exactly one hidden figure. That those two checks are right is only tested.

These are only tested:
- **The search.** It passes its checks on generated tables, where the tests also try to solve for the hidden counts. Without subtotals, each small count's neighbors are compared with a plain search's, in tables of up to 12 by 12. With subtotals, only examples and one loose bound show that little is hidden.
- **The other percentages.** Those that NOTES.md promises are given, and a nearby table that fits has `n/a` in the same rows.
- **The rows and columns.** Only labels with a case appear, the reasons and the subtotals are in order, and the records' order makes no difference to the subtotals. No two have one name, and no label can run as a formula.
- **The command line and the dates.** Tests cover reading the options, the exit codes, where a quarter begins and ends, and how it and the cutoff are spelled.
- **The requests.** A whole listing is read as it was sent, and each server is tried with an old listing, and with each page damaged or changed.
- **The disk.** No file is replaced, two names for one file are refused, and an explanation that's already there gets mode 600 where it can. Network faults, kills, power cuts and two runs at once are tried in simulation.
- **The times.** The scripts in test/ time some large tables. slow/shapes.py has the 13 kinds, and is run by hand.
