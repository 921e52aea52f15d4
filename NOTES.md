# Notes

## Open questions
SPEC.md is a short brief, so each of these is a guess that the owner should confirm.

- **What do the two servers send?** No API is given, so README.md defines one.
- **Where does the decision go in a table of regions and reasons?** Each reason has a row for each decision (upheld, dismissed, undecided), and each region has a column.
- **Which decision stands when merged complaints disagree?** The latest on any of them, whether a moderator made it or an appeal did. So moderators mustn't dismiss a complaint just to mark it as a duplicate.
- **Which quarter, region and reason does a merged case have?** The quarter of its first complaint, so that a later quarter doesn't count it again, and the region and reason of the complaint that the others were merged into.
- **What is very small?** From 1 to 4, unless `--threshold` says otherwise. A zero is shown.
- **May a quarter be published twice?** Each table is protected by itself. Two tables of one quarter, with different cutoffs or thresholds, can give each other away. The command won't replace a table, but it can't know of one that was saved elsewhere.

## Rules that must always hold
1. Merged complaints count as one case, under the decision standing at the cutoff.
2. No very small count is published, not even as a total.
3. No row or column with a published total has exactly one hidden cell, and no hidden count can be worked out by adding and subtracting the published ones.
4. Every published number is the true count.
5. Nothing is published if either server's listing is incomplete.
6. A table is never published without its private explanation, and nothing private ends up in the table's file.
