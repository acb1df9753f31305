# headcount

Counts case folders on Linux while staff keep moving them between stages. A desk is a folder with a subfolder for each stage, and a case is a folder in one of those.

## Running it
Build it with `stet build -o tmp/headcount`, and put that on your PATH. Then, in an empty folder:

    mkdir -p desk/received/ada desk/received/bo desk/screened/cy desk/offered
    cp -r desk/screened/cy desk/offered/
    echo 'received -> screened <-> offered' > moves
    headcount count moves desk

It prints a count or a range for each stage:

    received       2
    screened  0 to 1
    offered   0 to 1
    Total          3

    Copied instead of moved:
      cy: screened, offered

It exits with 0, with 1 if it found copies, or with 2 if it couldn't count. `headcount plan moves` shows the order of the stages, and which are always revisited.

The file of moves has any number of lines like these. The earlier stage is always on the left.

| Line | Meaning |
|-|-|
| `received -> screened -> offered` | cases move forward |
| `received <- offered` | cases move back |
| `screened <-> offered` | both |
| `on hold` | a stage with no moves |
| `# …` | a comment |

A comment takes a whole line, and any line beginning with `#` is one, even if it's indented. So a stage's name can't begin with `#`. Nor can it have `<`, `>`, `→`, `←` or `↔` in it, and an arrow can't touch a further `-`, as in `-->`. Those are refused with the line's number. `interview #2` and `grade A-` are names.

## Subtotals
Each `--subtotal LABEL=STAGE,STAGE,…` adds a row after Total, which says how many cases those stages hold between them. On the desk above:

    headcount count moves desk --subtotal 'in progress=screened,offered' --subtotal early=received,screened

The table becomes:

    received          2
    screened     0 to 1
    offered      0 to 1
    Total             3
    in progress       1
    early        2 to 3

A case counts once in a subtotal, as it does in the Total. So cy is certainly in progress, whichever of its folders is the real one. A subtotal is only a range if a case may be either inside or outside its stages.

The label is all that comes before the first `=`, and spaces around it and each stage are dropped. It can't be empty, `Total`, a stage's name or an earlier label. Each stage has to be one that the moves name, and can be listed once in each subtotal. Otherwise the exit code is 2, with no report and no roll saved.

## What changed since
`--save ROLL` also writes the survey's roll, and `--since ROLL` compares the survey with one. They may name the same file. To go on from above:

    rmdir desk/offered/cy
    headcount count moves desk --save roll.csv
    mv desk/received/ada 'desk/offered/ada king'
    mv desk/received/bo desk/screened/cy/
    headcount count moves desk --since roll.csv --save roll.csv

The usual report is followed by:

    Since the roll: 3 before, 0 arrived, 1 gone, 2 now
      ada king: renamed from ada, moved from received to offered
      bo: gone from received, found at screened/cy/bo

Old and new cases are paired by folder and name, then by folder, and then by name. A gone case is looked for throughout the desk. The exit code is also 1 if one is found inside another case's folder, or if a case made a move that no chain of moves allows.

If a gone case isn't found, and a folder that might be or hold it couldn't be opened or read, its line reads `bo: gone from received, search incomplete`, and the exit code is 1. `--save` still saves, so keep the old roll if you mean to look again.

A roll is CSV with the header `case,stage,folder`, and a row for each folder and each stage that it counts toward. If you type one by hand, leave `folder` empty. It can't be saved inside the desk. A file that's already there is only replaced if it's empty or begins with a roll's header, even if later rows are damaged. If it's missing, malformed or can't be saved, the exit code is 2, and there's no report.

## How it counts
1. A *sweep* lists the stages in an order in which every forward move leads to a later one. A case can run ahead of it, but can't get behind it without moving back.
2. A folder is known by its device, inode and birth time, so it's the same one wherever it turns up. Folders that have the same name are one case.
3. Further sweeps revisit the stages that a case can reach after moving back, and any other stage whose change time has moved. To be missed, a case has to move back, or be renamed, during every sweep.
4. The desk has *settled* when two sweeps agree and no stage changed during the second. The counts are then those of one moment, and only copies cause ranges. If a folder that was seen earlier is no longer there, every stage is first listed once more, and that has to agree too.
5. If it hasn't settled after 6 sweeps (`--sweeps N`), the report says so, and counts every case that any sweep saw. A case that was seen in several stages widens the ranges of those, and of the stages listed between them. If folders seem to share a name, every stage is listed once more, in case one has just taken over the other's.
6. A name that had several folders is searched for twice more. Each search goes through the stages twice, so that one move back can't hide a folder. Only folders that both searches find are reported, since those existed together.
7. The search for gone cases goes through the stages in a sweep's order, then the rest of the desk, and then the stages again. It holds each case open while it looks inside, so the case may move meanwhile. The second time, it only looks inside the cases that it missed, or whose folders have changed.

## Limits
- **Shared names.** Folders are one case just if they have exactly the same name. So two applicants whose folders have one name count as one copied case, and a copy that was given another name, such as `ada (copy)`, is a case of its own.
- **Renames.** Linux may leave a folder out of a listing during which it's renamed, so a case that's renamed during every sweep can be missed. One that's both renamed and copied, or moved to another disk, may be counted under each name. Both take a desk that doesn't settle, and the report warns of them.
- **Ranges when cases move back.** If the desk doesn't settle, the ranges cover where each case was seen. Those sightings were at different times, so there may be no one moment at which all the ranges held.
- **Commas.** A stage with a comma in its name can't be listed in a subtotal.
- **Cases without an identity on the roll** are only known by name, so one that's renamed is gone and arrived. That's so in a typed roll, on a disk without birth times, and for a folder that either survey wasn't allowed to open. A stage on another disk than the desk's also loses its identities if that disk's device number changes.
- **Movement during the search.** Say that bo is lost inside cy. It's found however often cy moves forward, and whatever other cases do. It's also found if, besides that, one of these happens once: cy moves back, is renamed or leaves the stages, or bo or a folder around it is moved within cy. If there's more such movement, or bo or cy is moved into another case during the search, bo can be missed, and is then plainly gone. The path that's shown has cy where it was when it was opened.
- **The search for gone cases** doesn't list a folder whose link count says that it has no subfolders, if the desk's disk keeps such counts. One that gets them wrong, as a union of disks may, can hide a "found at".
- **Saving.** A second mount of a folder in the desk isn't recognized if that's below a folder that can't be read. The old file is checked just before the new roll is written, so one that another program puts there during that write is still replaced. A `kill -9` or a power cut can leave a hidden temporary file beside the roll, which the next save removes. If the disk fails at the very last sync, the exit code is 2 with the new roll in place. Names are saved as they are, so a spreadsheet may take one that begins with `=` for a formula.

## What's proved
The proofs start from the moves and the subtotals as they were parsed, and from the disk's answers. They end at the rows that the report is made of. A case here means a name, as under "Shared names" above.

**Counting**
- **A folder that only moves forward is never missed,** if it's there throughout and isn't renamed. That's so whether or not the desk settles. It assumes that the folder keeps its identity, and that a listing has every folder that stays put meanwhile.
- **The order follows the moves.** Each stage is in it once, and every forward move leads to a later one.
- **Stages that could hide a case are listed again.** Those are the ones that a backward move leads to, and all that forward moves lead to from there.
- **Each name adds exactly one to the total,** however many of the survey's folders have it.
- **A shared name is checked.** An unsettled survey doesn't count a folder as one case with another if its last full sweep only saw that folder under a different name.
- **Folders are counted where they were seen.** A folder's name, and its earliest and furthest stages, all come from listings. A settled survey uses just one listing of each stage, which its last revisit made or kept. An unsettled one counts each folder toward every stage that listed it, except in step 5's extra listing.
- **A stage's range holds its true count,** provided that no case was missed, and each was somewhere between the stages where one of its folders was seen.
- **So does a subtotal's,** on the same terms. It runs from the number of cases that only count toward its stages to the number that count toward any of them, so no case counts twice.
- **Subtotals come from the same survey as the rows above them,** and change none of those rows' numbers. There's only one survey, which starts after the subtotals have been accepted, and the roll is made from it too.
- **The warning is printed** just when the survey judges that the desk didn't settle. Whether it judges rightly is only tested.

**Copies**
- **Folders that are reported as copies are different ones,** by device or inode, and both searches found each of them.
- **Copies are looked for whether or not the desk settled.** Every name that has two folders in the survey is searched for in every stage. If both searches find the same two different folders, it's among the copies to report, and the exit code is 1.

**The roll**
- **The only change to any file is a save.** That only happens with `--save`, after any old roll has been read, and there's no report unless it succeeded. The path is first checked to be outside the desk, and to have no file but an empty one or a roll. Those two checks are only tested.
- **The books balance.** Before + arrived − gone = now, and "now" is the Total.

The next four rules are proved only of the step that makes the rows, counts them or pairs them. That each step is given the right rows and identities, and that its answer is what's saved or printed, is only tested.
- **The roll's rows** have each of the survey's folders in each stage that it counts toward, and nothing else.
- **"Before"** is the number of names on the old roll.
- **Each case is accounted for once.** An old one is paired once or gone, and a new one is paired once or arrived. Cases that share neither an identity nor a name are never paired.
- **A case that keeps its identity is never gone or arrived,** whatever its name and stage. Both rolls have to give that identity (see "Limits"), and neither the old case nor the new may share one with any other.

## What's only tested
- That a settled survey is exact for one moment. This relies on the stages' change times, and on the wait for the disk's clock. It's proved that the wait comes before the listings, and that the time worked out for each stage is longer than a tick. The sleep itself is tested.
- That a case that moves back or is renamed has to dodge every sweep to be missed. This relies on change times too.
- That an unsettled survey's ranges, with its subtotals, all hold at one moment if cases only move forward. Each case that moves back can put a stage's out by one.
- That cases stay apart when a name changes hands, if each is renamed at most once and only moves forward.
- That a folder keeps its identity when it's moved, renamed, locked or unlocked.
- That ranges are no wider than step 5 says.
- That the searches find a copy that moves forward, or back once, and that the folders which they report existed together. Where there's no birth time, that assumes that their inodes aren't reused between the searches.
- That the search finds a lost case while folders move, as far as "Limits" says. For a move back, that relies on change times. For a move within a case, it also relies on the disk's clock agreeing with this machine's.
- That a gone case's line says "search incomplete" if a folder that might hide it couldn't be read, and not for one that was moved or deleted.
- That a file which isn't a roll, or can't be read, is never replaced.
- That a path into the desk is refused, by way of links, `..` or a second mount. The mount is only imitated on the fake disk, and is only looked for on the desk's own disk.
- That the roll is replaced whole or not at all, and that names and identities survive saving and reading.
- Grouping a roll's rows into cases, the order in which they're paired, which moves are allowed, finding gone cases, and the lines and the exit code that report all that.
- Reading the subtotals and refusing faulty ones, and that they don't change "Since the roll".
- Reading the moves; reading listings, identities, birth times and change times from the disk; and the report's layout, including the text of its list of copies.

Generated tests compare surveys with the full history of a fake desk. They draw its moves, with branches and moves back, what staff do, its clock's tick, and whether a listing catches folders that pass through. test/motion.py races the built program against processes that move and copy real folders. test/reused_inode.py checks birth times on a real disk, and is skipped if that keeps none or doesn't reuse inodes. test/roll.py follows real folders through forty days of renames, moves and losses. The search is tried on the fake disk with a move between each two of its calls, with drawn days of moves, and with each call failing in turn. test/lost.py tries it on real folders that move or are locked.

Disks that keep whole seconds, and change times that lag, are only tried on the fake desk. It hasn't been tried on a network disk, whose cached listings may break the assumption above. On ext4, a quiet desk of a million cases took 9 seconds and 430 MB, and a hundred subtotals made no difference that could be measured. Comparing and saving it took 16 seconds and 900 MB, and finding a million gone cases took 11 seconds. With a million gone and another million arrived, it took 23 seconds and 1.2 GB. The search takes longer if cases have subfolders, since it has to list those cases.
