# Notes

## Open questions
SPEC.md is a short brief, so each of these is a guess that the owner should confirm.

- **Is it enough to stop subtraction?** SPEC.md asks for no more, so that's all that is done. A reader who knows how the neighbors are chosen can sometimes work out the exact hidden counts, and README.md has such a table. That was so for 8 of 985 random tables of 3 by 4 with one hidden loop. Stopping that reader would take another way of choosing, which would probably hide more.
- **Which small sums have to stay hidden?** Each cell, and each reason's count in one region or in all. Other sums, such as one region's dismissals for two reasons together, can sometimes be worked out. Hiding those too would hide more cells.
- **What do the two servers send?** No API is given, so README.md defines one.
- **Where does the decision go in a table of regions and reasons?** Each reason has a row for each decision (upheld, dismissed, undecided), and each region has a column.
- **Which decision stands when merged complaints disagree?** The latest on any of them, whether it's a moderator's decision or a reversal on appeal. An affirmation changes nothing, so a decision that was affirmed still loses to a later one on another of the complaints. Moderators mustn't dismiss a complaint just to mark it as a duplicate.
- **Which quarter, region and reason does a merged case have?** The quarter of its first complaint, so that a later quarter doesn't count it again, and the region and reason of the complaint that the others were merged into.
- **What is very small?** From 1 to 4, unless `--threshold` says otherwise. A zero is shown.
- **May a quarter be published twice?** Each table is protected by itself. Two tables of one quarter, with different cutoffs or thresholds or from different versions of the command, can give each other away. The command won't replace a table, but it can't know of one that was saved elsewhere.
- **Should a bad record from another quarter stop this one?** It does, even a blank region from years ago, until the server mends it. The alternative is to check only the records that this quarter's cases touch.
- **Are `North` and `north` one region?** No, and nor are two encodings of `Québec`, so each gets a column. The alternative is to match labels as people would.

## Rules that must always hold
1. Merged complaints count as one case, under the decision standing at the cutoff.
2. No very small count is published, not even as a total.
3. No row or column with a published total has exactly one hidden cell, and no hidden count can be worked out by adding and subtracting the published ones. Nor can a very small count for a reason, in one region or in all, that's split among its decisions.
4. Every published number is the true count.
5. Nothing is published if either server's listing is incomplete.
6. A table is never published without its private explanation, and nothing private ends up in the table's file.

## Other rules
- Quarters are in UTC. The cutoff can't come before the quarter's end, and what happened at the cutoff itself counts. Anything finer than a microsecond is dropped from a time.
- Of two rulings at the same moment, an appeal wins over a moderator's, and then a dismissal wins.
- Nothing is published if, by the cutoff, a merge or an appeal names an unlisted complaint or merges form a circle, in any quarter. Nor is it if one of this quarter's cases has an appeal, with any outcome, from before a moderator had decided it.
- A record with an unknown field, or a blank region or reason, is refused.
- Only the regions and reasons that have a case in the quarter appear. They're matched and sorted by their exact bytes.
- A region that's named like another column, such as `total`, is written as `total (region)` in both files. One whose name already ends in ` (region)` gets another.
- The threshold is at least 3.
- For each small cell in turn, the neighbors are chosen to hide the fewest totals, then the fewest cells, then the fewest cases. Where a reason's count in a column is small, its top cell that isn't zero takes a neighbor from outside the reason's rows, and the explanation names that cell. The table as a whole may hide more than the least that's possible.
- A page is tried up to four times, for 60 seconds each, and may be up to 1 GiB. It's tried again after a lost or late response, or a 429, 502, 503 or 504, but not after a 500, nor once a server has been failing often for 10 to 20 seconds.
- Both files begin with a byte-order mark. A label that a spreadsheet would run as a formula gets a `'` before it.
- `--public` and `--private` can't lead to one file, by any spelling or link. On any disk, they're refused if the last names in which they differ only differ in case. Neither can be a pipe, a device or a folder.
- On a disk that ignores permissions, such as FAT, others may be able to read the explanation. It's still saved, with a warning.
- If saving the table fails, its explanation may be left without it.
