# Notes

## Open questions about the spec
- **Are quantities whole numbers?** The spec doesn't say. They are here, and never below zero. For
  half bags, make an item with a smaller unit.
- **What happens to a day that was closed but not confirmed?** Its lines stay at the top of the next
  paper entry, exactly as they were, and newer changes follow on new lines. Merging the two days
  would be a little shorter, but she may already have copied the first lines, and her notebook would
  then have two versions of them.
- **How can a missing last day be flagged?** Nothing that follows it can show the gap. So a restore
  only ends when she gives the number of the last line in her notebook.

## Rules that must always hold
1. A movement that the recorder says it saved is still there after a crash or a power cut, even if
   two people record at once. One that it refuses changes nothing.
2. My changes stay in the next paper entry until I've typed their lines back correctly.
3. A line that I've been shown never changes, so whatever I've copied stays good.
4. Any valid backup, plus the lines that follow it, gives back every quantity exactly.
5. A missing line, a repeated line or a failed check is flagged before it can change my stock.
6. If a restore is interrupted, I carry on from the last line that it accepted.
7. A damaged file is never taken for my stock, and starting or restoring never destroys my records.
