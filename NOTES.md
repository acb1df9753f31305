# Notes

## Rules that must always hold
1. Each case adds exactly one to the total, however often it's seen, however many copies it has, and whoever may open it.
2. A case that's there for the whole survey, and only moves forward, is never missed. One that keeps being renamed doesn't "only move forward".
3. Two folders are called duplicates only if they have different identities, and both are confirmed present.
4. Every stage where a backward move could hide a case is listed again.
5. A stage's count is never more certain than what was seen. A case that may be in several stages, because it moved or was copied, widens the range of each.
6. The desk is never changed, and saving leaves only the roll, which is replaced whole or not at all.
7. The books balance: before + arrived − gone = now, which is the Total. Each old case is paired once or gone, and each new one is paired once or arrived.
8. Between settled surveys without copies, a case whose identity is on the roll, and that was only renamed or moved among the stages, is never called gone or arrived. One that's renamed, and that the later survey may not open, is gone and arrived, since by its inode alone it could be a new case in a deleted one's place.
9. A subtotal comes from the same survey as the rows above it.
10. Asking for a subtotal changes no other number in the report, and nothing in the roll.
11. Saving never destroys a file that isn't a roll.
12. A lost case that stays inside a case which only moves forward, and that a quiet search would find, is always found if it's moved at most once in there. One that's moved more than once inside the other case may be missed.
13. A gone case is never reported as plainly gone if a folder that might hide it couldn't be read.

## Other rules
**Stages and cases**
- Forward moves that go in a circle are refused, and the circle is named.
- A folder of the desk that the moves don't name isn't a stage, so a case that's moved there has left.
- A stage that's missing, can't be read or is a symbolic link stops the count. It's never taken to be empty.
- Files and symbolic links aren't cases, and a gone case is never found at one. Folders whose names begin with a dot aren't cases either, but they're searched.
- A case folder that the user may not open is still counted, and is known by its device and inode alone for the rest of the survey.

**The survey**
- Each sweep first waits 20 ms for the disk's clock to tick, or 2 seconds on a disk that keeps whole seconds.
- The extra listings of every stage, before a folder is taken to have left or to share a name, don't count toward `--sweeps`.
- A folder goes by the last name that it was seen with. The extra listing for shared names only corrects those, and the names that they turn out to have taken.
- A move to another disk is a copy and then a deletion, so it's reported as a copy while both folders exist.

**Subtotals**
- Tabs and line ends around a subtotal's label or stages are dropped like spaces, as they are in the moves. What's left is compared exactly, so `total` is a label that may be used.
- Subtotals are checked before the desk or the roll is read, and only the first mistake is reported.

**The roll**
- A roll is saved with LF line ends, and each name's own bytes, even if they aren't UTF-8. When it's read, CR alone ends its lines just if it ends the first one.
- A roll calls the desk's own disk device 0, so that its identities still hold if that's mounted under another number.
- A roll is malformed if its header isn't exactly `case,stage,folder`, or a row hasn't three cells, has no case or no stage, or has a `folder` that isn't in the saved form. Blank lines and repeated rows change nothing.
- A path to save to is judged by where it leads. If it's a link, the file that it leads to is replaced.
- A save leaves a file that it can't read untouched, and exits with 2. A file of only blank lines isn't empty, and isn't a roll.

**The search for gone cases**
- If the desk itself can't be opened, the search is incomplete for every gone case. A locked folder whose link count says that it has no subfolders only makes it incomplete for a case that had its device and inode.
- The folder of a case that has left isn't "another case's folder". If cy and bo are both gone, and are found at `archive/cy` and `archive/cy/bo`, both paths are shown, but they don't make the exit code 1.
