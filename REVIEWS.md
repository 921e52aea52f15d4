# Reviews

## 2027-01-09, at 84a8f1c

One bug, which is about speed. No wrong count or percentage, panic or lost file turned up.

### Bug: without subtotals, a large table that's mostly 1s takes minutes

**Input.** A quarter of 30,000 complaints, spread thinly over 1,000 regions and 300 reasons, with no merges, appeals or options. Each complaint's region, reason and decision came from this Python:

    rng = random.Random(1)
    decisions = ["upheld", "dismissed", "undecided"]
    [(f"region {rng.randrange(1000)}", f"reason {rng.randrange(300)}", rng.choice(decisions))
     for _ in range(30_000)]

**Right answer.** The table in about half a minute. README.md gives that for 1,000 regions and 300 reasons, and "a few seconds" for 3,000 regions and 40 reasons. It says that the time depends on the number of cells.

**What it did.** It took 181 s in one run and 218 s in another, and then saved its files. With every complaint there twice, under a new id, the same cells took 11 s. These were timed with `stet build`:

| Regions | Reasons | Counts | Time | With every count doubled |
|-|-|-|-|-|
| 1,000 | 300 | the input above | 218 s | 11 s |
| 3,000 | 40 | each 0 or 1, at random | 329 s, on a busy machine | |
| 250 | 40 | all 1 | 3.5 s | 0.6 s |
| 500 | 40 | all 1 | 14 s | 1.1 s |
| 1,000 | 40 | all 1 | 60 s | 3.1 s |

Quarters with a few large regions and reasons, and a long tail, took 1 to 17 s at 3,000 by 40, and 20 to 37 s at 1,000 by 300.

### For the owner to decide

README.md or NOTES.md allows each of these, but they could hurt someone. Each was seen in the built program, and the worst come first.

1. **A hidden grand total can give away every hidden count.** Take five upheld spam cases, one in each of five regions, with `--subtotals`. Every figure that isn't zero is hidden. Five hidden cells make at least five cases, so the total isn't small. README.md promises to show such a total unless no plain cell is above 1, so anyone who has read that knows that each count is exactly 1. Should such a quarter be published at all?
2. **A reader who has the program can recover counts from an ordinary table.** Of the seven tables that fit the example under "Which reader is kept out", only the true one gets those cells hidden, which gives away its 4 and its 1. Is the method, or README.md, going to be public?
3. **Two tables of one quarter give each other away, and nothing warns of it.** In one region, spam has 40 upheld, 10 dismissed and 2 undecided, and fake has 6 upheld and 7 undecided. The plain table shows the 40 and the 10, and the one with subtotals shows spam's 52. Both runs succeed if their files have different names.
4. **Without subtotals, a decision's small total can follow by subtraction.** In one region, fake has 20 upheld and 1 undecided, and spam has 30 upheld and 2 undecided. The table shows 20, 30 and 53, so the quarter has 3 undecided cases. With `--subtotals`, that figure is one that has to be hidden.
5. **An affirmed decision loses to a duplicate's dismissal.** A complaint is upheld on 1 November, its duplicate is dismissed and merged into it on the 5th, and an appeal affirms the first in December. The case is counted as dismissed, with no warning.
6. **An explanation that others can read is accepted.** If why.csv is already there with the right contents and mode 644, as a copy may be, the run succeeds without a warning and leaves it readable.
7. **Labels that look the same get separate columns.** `North` and `North `, with a space after it, are published side by side, with no warning.
8. **A server can block publication over little.** One blank region in a complaint from 2019 stops a run for 2026, and the message gives its place on a page but not its id or which page. A server that answers 503 just once for each of 60 pages is given up on after 29 s. Nothing is saved in either case.

### What else was tried

- About 9,900 random quarters of up to 5 regions and 5 reasons, with subtotals and without, against a separate model. A fifth had merges, appeals and ties at the edges of the quarter and the cutoff. It compared every count, percentage and `n/a`, the explanation's cells and counts, and the three promises, and tried to solve for the hidden counts. All agreed.
- Over 100 awkward tables of 250 regions and 40 reasons with subtotals. The slowest took 35 s, on a busy machine, which is within NOTES.md's minute.
- Three million complaints in one page of 523 MB (3 s and 1.5 GB), and a chain and a circle of 300,000 merges.
- Labels like formulas and column titles, or with control characters. Odd cursors, base URLs, times and thresholds. Damaged JSON and gzip, redirects, and lost, cut, late and refused responses.
- Outputs that are links, pipes, folders, cut short or swapped, a repeated run, and three different runs at once, 60 times.
- Not tried: HTTPS, and a disk that ignores case or permissions.

## 2027-01-09, at c7c5278

A second look at the same code, where the review above didn't look. One bug, again about speed. No wrong count, panic or lost file turned up.

### Bug: with subtotals too, a large table that's mostly 1s takes minutes

The review above only timed such tables without subtotals. The option has a search of its own, so time a fix both ways.

**Input.** The same 30,000 complaints over 1,000 regions and 300 reasons, with `--subtotals`.

**Right answer.** The table in seconds. With every complaint there twice, under a new id, the same cells take 3 s. The only time that's promised with subtotals is for 250 regions and 40 reasons, and that one was kept.

**What it did.** It took 173 s in one run and 178 s in another, and then saved its files. These were timed with `stet build`, all with `--subtotals`:

| Regions | Reasons | Counts | Time | With every count doubled |
|-|-|-|-|-|
| 1,000 | 300 | the input above | 178 s | 3 s |
| 1,000 | 40 | all 1 | 30 s | 2 s |
| 2,000 | 40 | all 1 | 133 s | 7 s |

Quarters with a few large regions and reasons, and a long tail, took 5 to 13 s at 3,000 by 40, and 18 s at 1,000 by 300.

### For the owner to decide

These come on top of the eight above. Each was seen in the built program, and the worst come first.

1. **The zeros around a hidden count can tell what happened to one person.** Islet has one case, of abuse, which was upheld. North has 50 upheld and 30 dismissed for abuse, and 90 and 50 for spam. With subtotals or without, Islet's column has `hidden` for `abuse,upheld` and 0 for every other reason and decision. So anyone who knows that a neighbor on Islet was complained about learns what for, and that it was upheld. NOTES.md says that a zero is shown, but README.md's list of readers who aren't kept out doesn't have this one. Should very small regions be put together?
2. **With subtotals, a total is sometimes hidden when it could have been shown.** README.md says that "where there's a choice, plain cells are hidden before totals", and NOTES.md that "any number of later ones are hidden to spare an earlier one". Neither always holds. It isn't listed as a bug, since the ticket asked for a preference, and both pages allow hiding more than the least. Of about 65,000 small, sparse tables, 887 hid a kind of total that could have been spared.
   - Spam has 500 upheld and 1 dismissed in North, and 2 undecided in South. All four figures of 500 are hidden, including `total,upheld` in the total column, and its percentage is `n/a`. They could be shown without hiding anything more, since 2 dismissed and 1 undecided would still fit.
   - In one region, abuse has 50 upheld and 50 undecided, fake has 90 upheld and 50 dismissed, and spam has 2 dismissed and 90 undecided. Fake's total and spam's are hidden. Hiding the six cells and their rows' totals would have spared both.
   - Fake and spam each have 20 upheld in North and in South, 20 dismissed in South and in West, and 20 undecided in West and in North, except that spam has only 2 upheld in North. Four subtotals are hidden. Hiding the twelve plain cells would have spared them all.
3. **A small sum over two reasons can follow by subtraction,** as NOTES.md says. In North, abuse has 20 upheld and 1 dismissed, and spam has 30 and 2. In South, they have 20 and 10, and 30 and 20. The table shows 20, 30 and 53 for North, so it had 3 cases that weren't upheld, and the zeros say that they were dismissed. Each of the two hidden counts is then 1 or 2.
4. **Without subtotals, a reason named `total` reads like the quarter's totals.** It has 9 upheld and 6 dismissed, and spam has 20 upheld. With `--percent`, the table has `total,upheld,9,9,60.0` just above `total,all,35,35,100.0`. A reader would take it that 9 cases were upheld in all, when 29 were. The name is only marked with subtotals.

### What else was tried

- HTTPS. A trusted certificate works, and each request has its own server's token. One that's untrusted, expired or for another host stops the run before any request is sent.
- 11.5 million sparse tables of up to 9 reasons and 9 regions, with thresholds from 3 to 20, through a copy of both searches. None failed a run-time check.
- About 300,000 choices of neighbors without subtotals, in 18,000 tables of up to 6 reasons and 10 regions, against a separate search. Each cost the least, as NOTES.md says, including those for a reason's small count.
- A search through 12,000 patterned tables for those that are slowest with subtotals. At 250 regions and 40 reasons, the four that it found took 6 to 13 s.
- 140 runs of the built program with a kill, an interrupt, a full disk or another error set for one of its system calls, and one with a limit on a file's size. None left a damaged file, a table without its explanation, or an explanation that others could read. A second run always finished the job, and left no other file.
- 11,080 short labels made of quotes, separators and formula signs, each of which got a title of its own. File names of 255 bytes or that aren't UTF-8, and a umask of 0.
- A listing of 30,000 pages, a body that trickles past the time limit, early hints, gzip in two parts, and `Retry-After`. A wait of 61 s is kept to, and one of an hour stops the run at once.
- Still not tried: a disk that ignores case or permissions, since that needs a mount.
