# Publishable Moderation Figures

`figures` makes a quarter's public table of complaints. It reads cases from a moderation server and outcomes from an appeals server, follows merges and reversals up to a cutoff, and counts the cases by region, reason and decision. It hides small counts and the cells that would give them away by subtraction, and explains each hidden cell in a private file.

## Running it

Build it with `stet release -o out/figures`, and keep the files in out/ together.

    export MODERATION_URL=https://moderation.example MODERATION_TOKEN=…
    export APPEALS_URL=https://appeals.example APPEALS_TOKEN=…
    out/figures 2026-Q4 --cutoff 2027-01-07T00:00:00Z --public table.csv --private why.csv

Counts from 1 to 4 are hidden, and `--threshold 10` would hide 1 to 9. table.csv is for the public:

    quarter,cutoff,reason,decision,North,South,total
    2026-Q4,2027-01-07T00:00:00Z,spam,upheld,hidden,hidden,10
    2026-Q4,2027-01-07T00:00:00Z,spam,dismissed,hidden,hidden,6
    2026-Q4,2027-01-07T00:00:00Z,spam,undecided,0,0,0
    2026-Q4,2027-01-07T00:00:00Z,total,all,6,10,16

why.csv has the true counts, and only its owner can read it:

    quarter,cutoff,reason,decision,region,count,why hidden
    2026-Q4,2027-01-07T00:00:00Z,spam,upheld,North,5,protects the small count at spam / dismissed / North
    2026-Q4,2027-01-07T00:00:00Z,spam,upheld,South,5,protects the small count at spam / dismissed / North
    2026-Q4,2027-01-07T00:00:00Z,spam,dismissed,North,1,fewer than 5 cases
    2026-Q4,2027-01-07T00:00:00Z,spam,dismissed,South,5,protects the small count at spam / dismissed / North

A file with other contents is never replaced, and it's safe to repeat a run that was interrupted. The exit code is 1 if a listing is unavailable, incomplete or inconsistent, 2 for a wrong option or setting, and 3 if a file couldn't be saved. Three million complaints take about 13 seconds and 1.6 GB of memory.

## Which reader is kept out

Hiding keeps out a reader who has one table, adds and subtracts its numbers, and knows that a hidden count isn't zero. For that reader, every hidden cell has at least two possible counts. There may be no more than two, such as "1 or 2".

**It doesn't keep out a reader who also knows how the hidden cells are chosen.** The choice depends on the counts, so that reader can try each table that fits, and see which would have had these cells hidden. Sometimes only the true one would:

| | A | B | C | total |
|-|-|-|-|-|
| upheld | 7 | 12 | 9 | 28 |
| dismissed | 9 | hidden (4) | hidden (7) | 20 |
| undecided | 6 | hidden (12) | hidden (1) | 19 |
| total | 22 | 28 | 17 | 67 |

Seven tables fit these numbers, but the other six would have had different cells hidden. Nor does hiding keep out a reader who knows a hidden count from elsewhere, or who has a second table of the same quarter.

## What the servers send

`GET /cases` on the moderation server and `GET /appeals` on the appeals server list every record, of all quarters. Each takes its token as a bearer token, and responds with a page:

    {"as_of": "2027-01-08T06:00:00Z", "total": 1200, "items": […], "next": "abc"}

The next page is at `?cursor=abc`, and the last has `"next": null`. All pages come from one snapshot, which was taken at `as_of` and has `total` records. A listing is incomplete if its snapshot is older than the cutoff or changes between pages, an id is repeated, a page before the last is empty, or the records don't add up to `total`.

A case has all of its moderators' decisions, each `upheld` or `dismissed`. `merged` is null unless it was merged.

    {"id": "c7", "opened_at": "2026-11-01T09:00:00Z", "region": "North", "reason": "spam",
     "decisions": [{"verdict": "upheld", "at": "2026-11-02T09:00:00Z"}],
     "merged": {"into": "c3", "at": "2026-11-03T09:00:00Z"}}

An appeal is listed once it's decided, as `affirmed`, `reversed_to_upheld` or `reversed_to_dismissed`.

    {"id": "a1", "case_id": "c7", "outcome": "reversed_to_dismissed", "decided_at": "2027-01-05T09:00:00Z"}

## What's proved and what's tested

Proved:
- Merged complaints lead to the same surviving complaint, and one that wasn't merged is its own survivor.
- Of a case's rulings, the one that stands is the latest at or before the cutoff.
- Given each case's cell, it's counted once there and once in each of its totals.
- Every figure that's chosen to be shown is the true count, and none is a small count. Both kinds of hidden figure are written as the same word.
- A listing is only accepted if its snapshot reaches the cutoff and it has as many different records as its total says. No file is saved until both listings have been accepted.
- The table's text is only saved after the explanation has been, and nothing else is saved as a file that others can read.

Checked on every run, by a check that's proved, before anything is saved:
- No row or column has exactly one hidden cell.

Only tested:
- Looking up merges and appeals by id, leaving out those after the cutoff, and choosing each case's rulings, quarter and cell. These are compared with plain models.
- That no hidden count can be worked out by combining rows and columns. On small tables, a brute-force reader tries to.
- Reading the JSON, laying out the CSV, and that every hidden cell is explained.
- What's left after network faults, kills, power cuts and two runs at once, in simulation.
