# Notes

## Open questions
- **Does a lost case "stay inside" another if it keeps being moved about in there?** Rule 12 could be read that way, but a search that has to end can be dodged by enough such moves. Here bo is still found after one move within cy, and more count as the "other movement" whose limit README.md gives.

## Rules that must always hold
1. Each case adds exactly one to the total, however often it's seen, however many copies it has, and whoever may open it.
2. A case that's there for the whole survey, and only moves forward, is never missed.
3. Two folders are called duplicates only if they have different identities, and both are confirmed present.
4. Every stage where a backward move could hide a case is listed again.
5. A stage's count is never more certain than what was seen: a case that may be in several stages widens the range of each.
6. The desk is never changed, and saving leaves only the roll, which is replaced whole or not at all.
7. The books balance: before + arrived − gone = now, which is the Total. Each old case is paired once or gone, and each new one is paired once or arrived.
8. Between settled surveys without copies, a case whose identity is on the roll, and that was only renamed or moved among the stages, is never called gone or arrived.
9. A subtotal comes from the same survey as the rows above it.
10. Asking for a subtotal changes no other number in the report, and nothing in the roll.
11. Saving never destroys a file that isn't a roll.
12. A lost case that stays inside a case which only moves forward, and that a quiet search would find, is always found.
13. A gone case is never reported as plainly gone if a folder that might hide it couldn't be read.

## Other rules
- Two different folders are the same case just if they have exactly the same name.
- A copied case adds one to the total, and widens the range of each stage that has one of its folders.
- The arrows in the file of moves say which moves are forward.
- On a desk that never settles, a range covers where each case was seen, even if cases move back.
- A case that keeps being renamed doesn't "only move forward", so rule 2 doesn't cover it.
- A case that's both renamed and copied during a survey is one case if the desk settles. Otherwise it may be counted under each name.
- Files, symbolic links and folders whose names begin with a dot aren't cases.
- A folder goes by the last name that it was seen with. The extra listing for shared names only corrects those, and the names that they turn out to have taken.
- The extra listings of every stage, before a folder is taken to have left or to share a name, don't count toward `--sweeps`.
- A case folder that the user may not open is still counted, and is known by its device and inode alone for the rest of the survey.
- A folder of the desk that the moves don't name isn't a stage, so a case that's moved there has left.
- A stage that's missing, can't be read or is a symbolic link stops the count. It's never taken to be empty.
- Forward moves that go in a circle are refused, and the circle is named.
- A move to another disk is a copy and then a deletion, so it's reported as a copy while both folders exist.
- Each sweep first waits 20 ms for the disk's clock to tick, or 2 seconds on a disk that keeps whole seconds.
- A roll is saved with LF line ends, and each name's own bytes, even if they aren't UTF-8.
- A roll calls the desk's own disk device 0, so that its identities still hold if that's mounted under another number.
- A roll is malformed if its header isn't exactly `case,stage,folder`, or a row hasn't three cells, has no case or no stage, or has a `folder` that isn't in the saved form. Blank lines and repeated rows change nothing.
- CR alone ends a roll's lines just if it ends the first one.
- A path to save to is judged by where it leads. If it's a link, the file that it leads to is replaced.
- A save leaves a file that it can't read untouched, and exits with 2. A file of only blank lines isn't empty, and isn't a roll.
- The roll is saved before the report is printed, so it stays saved if printing fails.
- Only a folder can be a gone case. One that's known by name is found at any folder of that name, even a stage or a counted case.
- A folder whose link count says that it has no subfolders can't hide a case. If it's locked, it only makes the search incomplete for a gone case that had its device and inode.
- If the desk itself can't be opened for the search, that's incomplete for every gone case.
- The folder of a case that has left isn't "another case's folder". If cy and bo are both gone, and are found at `archive/cy` and `archive/cy/bo`, both paths are shown, but they don't make the exit code 1.
- A case that's renamed, and that the later survey may not open, isn't "only renamed", so rule 8 doesn't cover it. It's gone and arrived, since by its inode alone it could be a new case in a deleted one's place.
- A subtotal counts cases, each once at most, and doesn't add up its stages' ranges. A case is certain there if every stage that it counts toward is listed, and widens the range if only some are.
- Tabs and line ends around a subtotal's label or stages are dropped like spaces, as they are in the moves. What's left is compared exactly, so `total` is a label that may be used.
- Subtotals are checked before the desk or the roll is read, and only the first mistake is reported.
