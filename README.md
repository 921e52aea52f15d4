# Publishable Moderation Figures

`figures` makes a quarter's public table of complaints. It reads cases from a moderation server and outcomes from an appeals server, follows merges and reversals up to a cutoff, and counts the cases by region, reason and decision. It hides small counts and the cells that would give them away by subtraction, and explains each hidden cell in a private file.

## Running it

From the top of a checkout, these commands build the program and run it on a made-up quarter. Python plays both servers, from the records in example/.

    python3 -m http.server 8000 --bind 127.0.0.1 --directory example &
    stet release -o out/figures
    export MODERATION_URL=http://127.0.0.1:8000 MODERATION_TOKEN=example
    export APPEALS_URL=http://127.0.0.1:8000 APPEALS_TOKEN=example
    out/figures 2026-Q4 --cutoff 2027-01-07T00:00:00Z --public table.csv --private why.csv
    kill $!

Counts from 1 to 4 are hidden, and `--threshold 10` would hide 1 to 9. table.csv is for the public:

    quarter,cutoff,reason,decision,North,South,total
    2026-Q4,2027-01-07T00:00:00Z,spam,upheld,hidden,hidden,10
    2026-Q4,2027-01-07T00:00:00Z,spam,dismissed,hidden,hidden,6
    2026-Q4,2027-01-07T00:00:00Z,spam,undecided,0,0,0
    2026-Q4,2027-01-07T00:00:00Z,total,all,6,10,16

why.csv has the true counts, and only its owner can read it:

    quarter,cutoff,reason,decision,region,count,why hidden
    2026-Q4,2027-01-07T00:00:00Z,spam,upheld,North,5,protects the small count at spam / dismissed / North
    2026-Q4,2027-01-07T00:00:00Z,spam,upheld,South,5,protects the small count at spam / dismissed / North
    2026-Q4,2027-01-07T00:00:00Z,spam,dismissed,North,1,fewer than 5 cases
    2026-Q4,2027-01-07T00:00:00Z,spam,dismissed,South,5,protects the small count at spam / dismissed / North

A reason named `total` is written as `total (reason)` in both files, and a region named `total` as `total (region)`.

A file with other contents is never replaced, and it's safe to repeat a run that was interrupted. An explanation that's already there with the right contents is made private, and there's a warning if it can't be. The exit code is 1 if a listing is unavailable, incomplete or inconsistent, 2 for a wrong option or setting, 3 if a file couldn't be saved, and 4 if the quarter's cases are [too thinly spread](#which-reader-is-kept-out) to publish. Three million complaints take about 13 seconds and 1.6 GB of memory.

Hiding takes longer the more cells there are, and the more of them are 1. The slowest times here are from 13 kinds of table with many 1s, in slow/shapes.py:

| Regions by reasons | Usually | Slowest without subtotals | Slowest with them |
|-|-|-|-|
| 250 by 40 | under a second | under a second | under a second |
| 3,000 by 40 | a few seconds | 6 seconds | 20 seconds |
| 1,000 by 300 | a few seconds | 20 seconds | 45 seconds |

That leaves out one contrived kind at 1,000 by 300, which takes a minute and a half, or three with subtotals. It has 2s along its diagonal, 1s above and zeros below, so that each count needs hundreds of others to protect it.

## Totals by reason and by decision

`--subtotals` adds a row for each reason's total, and one for each decision's. **Publish a quarter once, with subtotals or without.** Each table is only protected by itself, and two of one quarter can give each other away. Quote totals from the table, and never from the private counts.

    quarter,cutoff,reason,decision,North,South,total
    2026-Q4,2027-01-07T00:00:00Z,spam,upheld,hidden,hidden,10
    2026-Q4,2027-01-07T00:00:00Z,spam,dismissed,hidden,hidden,6
    2026-Q4,2027-01-07T00:00:00Z,spam,undecided,0,0,0
    2026-Q4,2027-01-07T00:00:00Z,spam,all,6,10,16
    2026-Q4,2027-01-07T00:00:00Z,total,upheld,hidden,hidden,10
    2026-Q4,2027-01-07T00:00:00Z,total,dismissed,hidden,hidden,6
    2026-Q4,2027-01-07T00:00:00Z,total,undecided,0,0,0
    2026-Q4,2027-01-07T00:00:00Z,total,all,6,10,16

The new figures are hidden and explained like the others.

A plain cell is one reason, one decision and one region. Where there's a choice, plain cells are hidden before totals, and NOTES.md has the whole order. These are always shown:
1. The quarter's total, unless it's small or no plain cell is above 1.
2. The three decisions' totals, if none is small, and each that isn't zero has a plain cell above 1.
3. The whole total column, if nothing in it is small, and each row of plain cells is all zeros or has one above 1.

## Percentages

`--percent` adds a last column, with or without subtotals. It gives each row's total as a percentage of all the cases with that reason, undecided ones included. In the `total` rows, it's a percentage of all the quarter's cases.

    quarter,cutoff,reason,decision,North,South,total,percent
    2026-Q4,2027-01-07T00:00:00Z,spam,upheld,hidden,hidden,10,62.5
    2026-Q4,2027-01-07T00:00:00Z,spam,dismissed,hidden,hidden,6,37.5
    2026-Q4,2027-01-07T00:00:00Z,spam,undecided,0,0,0,0.0
    2026-Q4,2027-01-07T00:00:00Z,total,all,6,10,16,100.0

Each is rounded to one decimal place, with an exact half going up, so a reason's three may not add up to 100. A region named `percent` is written as `percent (region)`.

A percentage can give a hidden count away, so one is only given if it follows from the figures that are shown. The rest are `n/a`, as they are in a quarter with no cases. **Don't fill those in from the private counts.** Here, `3.8` would tell a reader that 2 of the 52 cases are undecided:

    quarter,cutoff,reason,decision,North,total,percent
    2026-Q4,2027-01-07T00:00:00Z,spam,upheld,40,40,76.9
    2026-Q4,2027-01-07T00:00:00Z,spam,dismissed,hidden,hidden,n/a
    2026-Q4,2027-01-07T00:00:00Z,spam,undecided,hidden,hidden,n/a
    2026-Q4,2027-01-07T00:00:00Z,total,all,52,52,100.0

A shown total has `n/a` too if its percentage could give away the count that it's a share of. NOTES.md has the whole rule.

## Which reader is kept out

Hiding keeps out a reader who has one table, adds and subtracts its numbers, and knows that a hidden count isn't zero. For that reader, every hidden cell has at least two possible counts. So has a small count for a reason with its three decisions added together, in one region or in all. With subtotals, that holds for every hidden figure, against all the published ones together. There may be no more than two, such as "1 or 2". Other sums of hidden cells, such as all those in one row, can be worked out even if they're small.

**It doesn't keep out a reader who also knows how the hidden cells are chosen.** The choice depends on the counts, so that reader can try each table that fits, and see which would have had these cells hidden. Sometimes only the true one would:

| | A | B | C | total |
|-|-|-|-|-|
| upheld | 7 | 12 | 9 | 28 |
| dismissed | 9 | hidden (4) | hidden (7) | 20 |
| undecided | 6 | hidden (12) | hidden (1) | 19 |
| total | 22 | 28 | 17 | 67 |

Seven tables fit these numbers, but the other six would have had different cells hidden.

A quarter of single cases would take less work than that. With subtotals, its total would be hidden, and the first promise about totals would tell a reader that each count is 1. So with subtotals or without, **a quarter is refused if no plain cell is above 1 and its number of cases is at least the threshold less one.** That's four or more with the usual threshold. Neither file is saved, and the exit code is 4.

**A tiny region's zeros can tell what happened to one person.** Say that Islet has one case, of abuse, which was upheld. Its column has `hidden` for `abuse,upheld`, and 0 for every other reason and decision. Anyone who knows that a neighbor was complained about learns why, and the outcome. So each run that succeeds warns of every region whose total is small:

    figures: warning: Islet has very few cases, so its zeros may tell what its cases were about

The files are still saved. **Before you publish, have such regions listed under a larger one** on the moderation server. Then delete both files, and run the command again. A larger region gets no warning, though its zeros tell as much if all its cases are alike.

Hiding also doesn't keep out a reader who knows a hidden count from elsewhere, or who has a second table of the same quarter.

## What the servers send

`GET /cases` on the moderation server and `GET /appeals` on the appeals server list every record, of all quarters. Each takes its token as a bearer token, and responds with a page:

    {"as_of": "2027-01-08T06:00:00Z", "total": 1200, "items": […], "next": "abc"}

The next page is at `?cursor=abc`, and the last has `"next": null`. All pages come from one snapshot, which was taken at `as_of` and has `total` records. A listing is incomplete if its snapshot is older than the cutoff or changes between pages, an id is repeated, a page before the last is empty, or the records don't add up to `total`.

A case has all of its moderators' decisions, each `upheld` or `dismissed`. `merged` is null unless it was merged.

    {"id": "c7", "opened_at": "2026-11-01T09:00:00Z", "region": "North", "reason": "spam",
     "decisions": [{"verdict": "upheld", "at": "2026-11-02T09:00:00Z"}],
     "merged": {"into": "c3", "at": "2026-11-03T09:00:00Z"}}

An appeal is listed once it's decided, as `affirmed`, `reversed_to_upheld` or `reversed_to_dismissed`.

    {"id": "a1", "case_id": "c7", "outcome": "reversed_to_dismissed", "decided_at": "2027-01-05T09:00:00Z"}

## What's proved and what's tested

The proofs start from the options and the servers' records as they were read, and are about what's saved if a run gets that far. That it does get that far is only tested. A table *fits* if it adds up, agrees with every figure that's shown, and has no zero in a hidden cell. All that's said here about secrecy is about the reader who only adds and subtracts, in [Which reader is kept out](#which-reader-is-kept-out).

Proved:
- **The listings.** No file is saved until both have been accepted. One is only accepted if all its pages give the same `as_of` and `total`, `as_of` isn't before the cutoff, and it has `total` different records.
- **The cases.** Complaints that were merged by the cutoff are one case. It has the quarter of the first of them, and the region and reason of the one that the others were merged into. Its decision is the latest decision or reversal on any of them, at or before the cutoff. One that was heard on appeal by then is never counted as undecided. Merges and appeals are refused exactly when they don't fit together, in the ways that NOTES.md lists.
- **A thinly spread quarter.** Once its cases have been joined, a quarter is refused as too thinly spread exactly when the rule above says, and then no file is saved.
- **The table.** Read back as CSV, it has only its labels, its figures and any percentages. Each figure is either the word `hidden`, or the true number of cases, and then that number isn't small. Every case has a row and a column, and no reason is written as `total`.
- **The percentages.** Each that's given is the true one, rounded to the nearest tenth with a half going up. It would be the same in every table that fits, so it gives no hidden count away. The option changes no figure in the other columns, nor which are hidden. A row whose reason has cases gets a percentage if none of that reason's totals is hidden. With subtotals, it's enough that its own total and the one that it's a share of are shown.
- **The explanation.** Below its titles, it has one line for each hidden cell and no others. The line has the cell's labels, its true count and why it's hidden.
- **The tiny regions.** Those that a successful run picks to warn of are just the regions whose total is small, in the columns' order. Writing the warnings is only tested.
- **The options.** The quarter, cutoff, threshold, `--subtotals` and `--percent` are used as they were read, and the cutoff isn't before the quarter's end. The table and the explanation each go to the file that was named for them.
- **The files.** The table is only saved after its explanation, and saving only succeeds once each file has been written, or found with the right contents. A new explanation is written so that only its owner can read it, on a disk that keeps permissions. New or not, it's seen to be private before the table is saved, or else there's a warning. No other file's permissions are changed, nor those of one with other contents. The explanation is only removed if it turned out to be in the table's place, and then no table is saved.

The search for cells to hide isn't proved, so its answer is checked on every run. If a check failed, the command would stop with exit code 101 and save nothing. It's proved that in a table of any size which passes:
- **No hidden count can be worked out.** For each, another table fits that has a different count there. The same goes for a reason's small count, in one region or in all, with its three decisions added together.
- **No row or column has exactly one hidden cell.** That's for a table without subtotals. For one with them, see below.
- **A zero is never hidden.**
- **A count that isn't small is only hidden along with a small one,** which its explanation names. Without subtotals, the two are on one *loop*: a ring of hidden cells, around which a case could be moved without changing anything that's shown. With subtotals, it's only proved that some table fits in which both differ. Neither means that the count had to be hidden, or that no other choice would hide less.

With subtotals, two more rules are checked on every run, but it's only tested that those checks say what this page does:
- No sum across the regions, the decisions or the reasons has exactly one hidden figure.
- The three promises about totals that are always shown are kept.

Only tested:
- Without subtotals, that the search always passes its checks. A test also tries to solve for the hidden counts, in tables of 30 by 30, and in one of 120 by 250 from the built program.
- That each loop hides as little as it can, against brute force on tables of 2 by 3, and a plain search on those of up to 12 by 12. The second covers loops that protect a reason's small count too.
- With subtotals, that the search always passes its checks. A test also tries nearby tables for 2 reasons and 2 regions, and solves for the hidden counts with up to 7 of each. The built program is run and timed on 250 regions and 40 reasons.
- With subtotals, that little is hidden, and in the preferred order. There are only examples, and one loose bound on a large quarter.
- The times. The built program is timed on three large tables with many 1s, with subtotals and without. slow/shapes.py has the rest, and is run by hand.
- That the rows of subtotals are all there and in order, and that the order of the records makes no difference to them.
- That the other percentages which NOTES.md promises are given: `0.0` and `100.0` beside hidden totals, and those whose reason's total follows by subtraction, which is compared with Gaussian elimination. Also that a nearby table which fits the figures would have `n/a` in the same rows.
- Where a quarter begins and ends, reading the command line, the exit codes, and how the quarter and the cutoff are spelled in the files.
- Asking for each page, reading its JSON, and that a whole listing is accepted with the records that were sent. Each server is tried with a listing that's old, and with each page damaged or changed.
- That only the labels with a case appear, that the reasons are in order, that no two columns or rows have one name, and that a label can't run as a formula.
- That a file is never replaced, and that two names for one file are refused, even on a disk that ignores case.
- That an explanation which is already there does get mode 600 where it can, and what the warning says where it can't.
- What's left after network faults, kills, power cuts and two runs at once, in simulation.
