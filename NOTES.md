# Notes

## Rules that must always hold
1. Merged complaints count as one case, under the decision standing at the cutoff.
2. No very small count is published, not even as a total.
3. No row or column with a published total has exactly one hidden cell. With subtotals, that goes for every sum across the regions, the decisions or the reasons, counted with its total.
4. Every published number is the true count.
5. Nothing is published if either server's listing is incomplete.
6. A table is never published without its private explanation, and nothing private ends up in the table's file.
7. No hidden count can be worked out by adding and subtracting: another table of whole numbers fits all that's published at once, has no hidden count of zero, and differs in that figure. The same goes for a very small count for a reason, in one region or in all, that's split among its decisions.
8. With subtotals, these totals stay shown. A plain cell is one reason, one decision and one region.
   - The quarter's total, unless it's small or no plain cell is above 1.
   - The three decisions' totals, if none is small, and each that isn't zero has a plain cell above 1.
   - The whole total column, if nothing in it is small, and each row of plain cells is all zeros or has one above 1.
9. Every percentage that's given is the true one, rounded to the nearest tenth with a half going up. It tells a reader nothing new: it's the same in every table that fits the other columns, and `--percent` changes no figure in those.
10. A quarter is refused as too thinly spread exactly when no plain cell is above 1 and its number of cases is at least the threshold less one. Neither file is then saved.
11. After a run succeeds, only its owner can read the explanation, or there has been a warning.

## Other rules
- An affirmation changes nothing, so a decision that was affirmed still loses to a later one on another of a case's complaints. Moderators mustn't dismiss a complaint just to mark it as a duplicate. Of two rulings at the same moment, an appeal wins over a moderator's, and then a dismissal wins.
- Quarters are in UTC. Anything finer than a microsecond is dropped from a time.
- Nothing is published if, by the cutoff, a merge or an appeal names an unlisted complaint or merges form a circle, in any quarter. Nor is it if one of this quarter's cases has an appeal, with any outcome, from before a moderator had decided it.
- A record with an unknown field, or a blank region or reason, is refused. One from any quarter stops the run, until the server mends it.
- A page is tried up to four times, for 60 seconds each, and may be up to 1 GiB. It's tried again after a lost or late response, or a 429, 502, 503 or 504, but not after a 500, nor once a server has been failing often for 10 to 20 seconds.
- Regions and reasons are matched and sorted by the exact bytes that were sent, so `North` and `north` each get a column, and so do two encodings of `Québec`.
- In both files, a reason named `total` is written as `total (reason)`, and a region that's named like another of the table's columns as, say, `total (region)`. That goes for `percent` only with `--percent`. A name that already ends in its mark gets another.
- Both files begin with a byte-order mark. A label that a spreadsheet would run as a formula gets a `'` before it.
- A tiny region's warning is one line on standard error, with the column's title and no count. A title that isn't one plain word is quoted, and is cut short after 1,000 bytes.
- Without subtotals, for each small cell in turn, the neighbors are chosen to hide the fewest totals, then the fewest cells, then the fewest cases. Where a reason's count in a column is small, its top cell that isn't zero takes a neighbor from outside the reason's rows, and the explanation names that cell. The table as a whole may hide more than the least that's possible.
- With subtotals, the search prefers to keep shown the quarter's total, then the decisions' totals, the reasons' totals, the rest of the total column, the regions' totals, the other subtotals, and last the plain cells. It doesn't always meet that order, nor hide the least that's possible. Only the promises of rule 8 always hold.
- Which of two equally good sets of neighbors is hidden may differ between versions of the command. A later version then refuses an earlier one's files, as it would any with other contents.
- With `--percent`, a row of zero has `0.0`, and a row that plainly has all the cases has `100.0`, even if totals are hidden. That's a row whose decision is `all`, or one whose other two decisions are zero. Any other row has its percentage if its total is shown, and the count that it's a share of is shown or follows by adding and subtracting. The rest have `n/a`, even where rounding would leave a very large hidden count more than one value, and so does every row of a quarter with no cases. An `n/a` gets no line in the explanation.
- `--public` and `--private` can't lead to one file, by any spelling or link. On any disk, they're refused if the last names in which they differ only differ in case. Neither can be a pipe, a device or a folder.
- An explanation that's already there with the right contents gets mode 600 before the table is saved, unless nobody but its owner has any access to it. If `--private` is a link, that goes for the file that it leads to. If the mode can't be changed, or the disk ignores it as FAT does, the run goes on with a warning.
- If saving the table fails, its explanation may be left without it.
- With subtotals or without, half a minute is the limit for 30,000 complaints spread evenly over 1,000 regions and 300 reasons, and for 1,000 regions and 40 reasons whose plain cells are all 1 but one. A minute is the limit for a table of 1,000 by 300 that's seven tenths 0s, two tenths 1s and a tenth 6s, and with subtotals for any of 250 by 40.
