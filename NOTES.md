# Notes

## Open questions
- **What makes two different folders the same case?** The spec doesn't say. Here it's having exactly the same name. So a copy that was given another name, such as `ada (copy)`, is a case of its own, and two applicants whose folders have one name are reported as one copied case.
- **Which stage does a copied case belong to?** The survey doesn't guess. The case adds one to the total, and widens the range of each stage that has one of its folders.
- **Which moves are forward?** Moves that go both ways don't settle that, so the file of moves says it with its arrows.
- **What should a range promise if the desk never settles, and cases move back?** Here it covers where each case was seen. Those sightings were at different times, so there may be no one moment at which all the ranges held. The report warns that cases were still moving. The alternative is to let each case that could have moved back widen every stage that it could reach, which would leave most ranges starting at 0.
- **Does a case that keeps being renamed "only move forward"?** Here it doesn't. Linux may leave a folder out of a listing during which it's renamed, so one that's renamed during every sweep can be missed, and the report warns of that. The alternatives are to follow the stages with inotify, or to give no count unless the desk settles.
- **Is a case that's both renamed and copied during a survey still one case?** Here it is if the desk settles. Otherwise it may be counted under each name, and the report warns of that. A move to another disk is such a copy. In the listings, it looks just like one case leaving and another arriving. Telling those apart would take an id inside each folder.

## Rules that must always hold
1. Each case adds exactly one to the total, however often it's seen, however many copies it has, and whoever may open it.
2. A case that's there for the whole survey, and only moves forward, is never missed.
3. Two folders are called duplicates only if they have different identities, and both are confirmed present.
4. Every stage where a backward move could hide a case is listed again.
5. A stage's count is never more certain than what was seen: a case that may be in several stages widens the range of each.
6. The survey never changes the desk.

## Other rules
- Files, symbolic links and folders whose names begin with a dot aren't cases.
- A folder goes by the last name that it was seen with. The extra listing for shared names only corrects those, and the names that they turn out to have taken.
- The extra listings of every stage, before a folder is taken to have left or to share a name, don't count toward `--sweeps`.
- A case folder that the user may not open is still counted, and is known by its device and inode alone for the rest of the survey.
- A folder of the desk that the moves don't name isn't a stage, so a case that's moved there has left.
- A stage that's missing, can't be read or is a symbolic link stops the count. It's never taken to be empty.
- Forward moves that go in a circle are refused, and the circle is named.
- A move to another disk is a copy and then a deletion, so it's reported as a copy while both folders exist.
- Each sweep first waits 20 ms for the disk's clock to tick, or 2 seconds on a disk that keeps whole seconds.
