# Reviews

## 2027-01-09, at 84a8f1c

One bug, which is about speed. No wrong count or percentage, panic or lost file turned up.

### Bug: without subtotals, a large table that's mostly 1s takes minutes

**Input.** A quarter of 30,000 complaints, spread thinly over 1,000 regions and 300 reasons, with no merges, appeals or options. Each complaint's region, reason and decision came from this Python:

    rng = random.Random(1)
    decisions = ["upheld", "dismissed", "undecided"]
    [(f"region {rng.randrange(1000)}", f"reason {rng.randrange(300)}", rng.choice(decisions))
     for _ in range(30_000)]

**Right answer.** The table in about half a minute. README.md gives that for 1,000 regions and 300 reasons, and "a few seconds" for 3,000 regions and 40 reasons. It says that the time depends on the number of cells.

**What it did.** It took 181 s in one run and 218 s in another, and then saved its files. With every complaint there twice, under a new id, the same cells took 11 s. These were timed with `stet build`:

| Regions | Reasons | Counts | Time | With every count doubled |
|-|-|-|-|-|
| 1,000 | 300 | the input above | 218 s | 11 s |
| 3,000 | 40 | each 0 or 1, at random | 329 s, on a busy machine | |
| 250 | 40 | all 1 | 3.5 s | 0.6 s |
| 500 | 40 | all 1 | 14 s | 1.1 s |
| 1,000 | 40 | all 1 | 60 s | 3.1 s |

Quarters with a few large regions and reasons, and a long tail, took 1 to 17 s at 3,000 by 40, and 20 to 37 s at 1,000 by 300.

### For the owner to decide

README.md or NOTES.md allows each of these, but they could hurt someone. Each was seen in the built program, and the worst come first.

1. **A hidden grand total can give away every hidden count.** Take five upheld spam cases, one in each of five regions, with `--subtotals`. Every figure that isn't zero is hidden. Five hidden cells make at least five cases, so the total isn't small. README.md promises to show such a total unless no plain cell is above 1, so anyone who has read that knows that each count is exactly 1. Should such a quarter be published at all?
2. **A reader who has the program can recover counts from an ordinary table.** Of the seven tables that fit the example under "Which reader is kept out", only the true one gets those cells hidden, which gives away its 4 and its 1. Is the method, or README.md, going to be public?
3. **Two tables of one quarter give each other away, and nothing warns of it.** In one region, spam has 40 upheld, 10 dismissed and 2 undecided, and fake has 6 upheld and 7 undecided. The plain table shows the 40 and the 10, and the one with subtotals shows spam's 52. Both runs succeed if their files have different names.
4. **Without subtotals, a decision's small total can follow by subtraction.** In one region, fake has 20 upheld and 1 undecided, and spam has 30 upheld and 2 undecided. The table shows 20, 30 and 53, so the quarter has 3 undecided cases. With `--subtotals`, that figure is one that has to be hidden.
5. **An affirmed decision loses to a duplicate's dismissal.** A complaint is upheld on 1 November, its duplicate is dismissed and merged into it on the 5th, and an appeal affirms the first in December. The case is counted as dismissed, with no warning.
6. **An explanation that others can read is accepted.** If why.csv is already there with the right contents and mode 644, as a copy may be, the run succeeds without a warning and leaves it readable.
7. **Labels that look the same get separate columns.** `North` and `North `, with a space after it, are published side by side, with no warning.
8. **A server can block publication over little.** One blank region in a complaint from 2019 stops a run for 2026, and the message gives its place on a page but not its id or which page. A server that answers 503 just once for each of 60 pages is given up on after 29 s. Nothing is saved in either case.

### What else was tried

- About 9,900 random quarters of up to 5 regions and 5 reasons, with subtotals and without, against a separate model. A fifth had merges, appeals and ties at the edges of the quarter and the cutoff. It compared every count, percentage and `n/a`, the explanation's cells and counts, and the three promises, and tried to solve for the hidden counts. All agreed.
- Over 100 awkward tables of 250 regions and 40 reasons with subtotals. The slowest took 35 s, on a busy machine, which is within NOTES.md's minute.
- Three million complaints in one page of 523 MB (3 s and 1.5 GB), and a chain and a circle of 300,000 merges.
- Labels like formulas and column titles, or with control characters. Odd cursors, base URLs, times and thresholds. Damaged JSON and gzip, redirects, and lost, cut, late and refused responses.
- Outputs that are links, pipes, folders, cut short or swapped, a repeated run, and three different runs at once, 60 times.
- Not tried: HTTPS, and a disk that ignores case or permissions.
