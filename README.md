# headcount

headcount counts case folders on Linux while staff keep moving them. It's meant for an office such as a hiring desk, where each applicant is a folder that staff drag from received to screened to offered, and sometimes back. The *desk* is a folder with a subfolder for each *stage*, and a *case* is a folder in one of those.

A simple count goes wrong there, because it lists one stage after another while the cases move. It counts a case twice if that moves from a stage that has been listed to one that hasn't, and misses a case that moves the other way. headcount takes a *survey* instead. It lists the stages in an order that follows the allowed moves, recognizes a folder wherever it turns up, and goes back to the stages where one could be hiding. Where it can't be sure of a stage's count, it gives a range.

## Counting a desk
In this project's folder, build the program and put it on your PATH:

    stet build -o tmp/headcount
    export PATH="$PWD/tmp:$PATH"

These commands make a small desk on which someone has copied cy instead of moving it, write down the allowed moves, and count the cases:

    cd "$(mktemp -d)"
    mkdir -p desk/received/ada desk/received/bo desk/screened/cy desk/offered
    cp -r desk/screened/cy desk/offered/
    echo 'received -> screened <-> offered' > moves
    headcount count moves desk

The report has a count or a range for each stage. cy adds one to the Total, but may belong in either of two stages:

    received       2
    screened  0 to 1
    offered   0 to 1
    Total          3

    Copied instead of moved:
      cy: screened, offered

## The moves
The file of moves has any number of lines like these. The earlier stage is always on the left.

| Line | Meaning |
|-|-|
| `received -> screened -> offered` | cases move forward |
| `received <- offered` | cases move back |
| `screened <-> offered` | both |
| `on hold` | a stage with no moves |
| `# …` | a comment |

A comment takes a whole line, and any line beginning with `#` is one, even if it's indented. So a stage's name can't begin with `#`. Nor can it have `<`, `>`, `→`, `←` or `↔` in it, and an arrow can't touch a further `-`, as in `-->`. Those are refused with the line's number. `interview #2` and `grade A-` are names.

`headcount plan moves` shows the order in which the stages are listed, and which of them are always revisited.

## Subtotals
Each `--subtotal LABEL=STAGE,STAGE,…` adds a row after Total, which says how many cases those stages hold between them. On the desk above:

    headcount count moves desk --subtotal 'in progress=screened,offered' --subtotal early=received,screened

The table becomes:

    received          2
    screened     0 to 1
    offered      0 to 1
    Total             3
    in progress       1
    early        2 to 3

A case counts once in a subtotal, as it does in the Total. So cy is certainly in progress, whichever of its folders is the real one. A subtotal is only a range if a case may be either inside or outside its stages.

The label is all that comes before the first `=`, and spaces around it and each stage are dropped. It can't be empty, `Total`, a stage's name or an earlier label. Each stage has to be one that the moves name, and can be listed once in each subtotal. A subtotal that breaks these rules is refused.

## What changed since
A *roll* is a file that says where a survey found each case. `--save ROLL` writes one, and `--since ROLL` compares the survey with one. They may name the same file. To go on from above:

    rmdir desk/offered/cy
    headcount count moves desk --save roll.csv
    mv desk/received/ada 'desk/offered/ada king'
    mv desk/received/bo desk/screened/cy/
    headcount count moves desk --since roll.csv --save roll.csv

The usual report is followed by:

    Since the roll: 3 before, 0 arrived, 1 gone, 2 now
      ada king: renamed from ada, moved from received to offered
      bo: gone from received, found at screened/cy/bo

Old and new cases are paired by folder and name, then by folder, and then by name. A move that no chain of moves allows is marked `which isn't allowed`. A gone case is looked for throughout the desk, and the report shows the first of its paths in byte order.

If a gone case isn't found, and a folder that might be or hold it couldn't be opened or read, its line reads `bo: gone from received, search incomplete`. `--save` still saves, so keep the old roll if you mean to look again.

A roll is CSV with the header `case,stage,folder`, and a row for each folder and each stage that it counts toward. If you type one by hand, leave `folder` empty. It can't be saved inside the desk. A file that's already there is only replaced if it's empty or begins with a roll's header, even if later rows are damaged.

## Exit codes
| Code | Meaning |
|-|-|
| 0 | The command finished, and found none of the problems below. |
| 1 | The report shows something that needs attention. A case was copied, made a move that isn't allowed or was found inside another case's folder, or the search for a gone case was incomplete. |
| 2 | The command couldn't finish, and says why in place of a report. The options, the moves or a subtotal were refused, the desk couldn't be read, the roll was missing, malformed or couldn't be saved, or printing failed. |

## How it counts
1. A *sweep* lists the stages in an order in which every forward move leads to a later one. A case can run ahead of it, but can't get behind it without moving back.
2. A folder is known by its device, inode and birth time, so it's the same one wherever it turns up. Folders that have the same name are one case.
3. Further sweeps revisit the stages that a case can reach after moving back, and any other stage whose change time has moved. To be missed, a case has to move back, or be renamed, during every sweep.
4. The desk has *settled* when two sweeps agree and no stage changed during the second. The counts are then those of one moment, and only copies cause ranges. If a folder that was seen earlier is no longer there, every stage is first listed once more, and that has to agree too.
5. If it hasn't settled after 6 sweeps (`--sweeps N`), the report has a warning, and counts every case that any sweep saw. A case that was seen in several stages widens the ranges of those, and of the stages listed between them. If folders seem to share a name, every stage is listed once more, in case one has just taken over the other's.
6. A name that had several folders is searched for twice more. Each search goes through the stages twice, so that one move back can't hide a folder. Only folders that both searches find are reported, since those existed together.
7. The search for gone cases goes through the stages in a sweep's order, then the rest of the desk, and then the stages again. It holds each case open while it looks inside, so the case may move meanwhile. The second time, it only looks inside the cases that it missed, or whose folders have changed.

## Limits
**Counting**
- **Shared names.** Folders are one case just if they have exactly the same name. So two applicants whose folders have one name count as one copied case, and a copy that was given another name, such as `ada (copy)`, is a case of its own.
- **Renames.** Linux may leave a folder out of a listing during which it's renamed, so a case that's renamed during every sweep can be missed. One that's both renamed and copied, or moved to another disk, may be counted under each name. Both take a desk that doesn't settle, and the report warns of them.
- **Ranges when cases move back.** If the desk doesn't settle, the ranges cover where each case was seen. Those sightings were at different times, so there may be no one moment at which all the ranges held.
- **An unsettled survey can still exit with 0,** so a script has to look for the warning in the report.
- **Line ends.** The lines of the moves end with LF or CR LF. CR alone doesn't end one.
- **Commas.** A stage with a comma in its name can't be listed in a subtotal.
- **Disks.** The program hasn't been tried on a network disk, whose cached listings may leave out a folder that stays put.

**Comparing with a roll**
- **Cases without an identity on the roll** are only known by name, so one that's renamed is gone and arrived. That's so in a typed roll, on a disk without birth times, and for a folder that either survey wasn't allowed to open. A stage on another disk than the desk's also loses its identities if that disk's device number changes.
- **A typed roll finds a gone case at any folder of its name,** even a stage, a counted case or a folder of someone else's papers. The same goes for any other case that's only known by name.
- **A case that's dropped into another can raise no alarm.** If a namesake is in a stage, that's taken for the case. If the case has a copy whose path comes first, only that path is shown and judged. If the desk was restored from a copy, its folders have new identities, so the case is plainly gone.
- **A roll can hide a move that isn't allowed.** One from an unsettled survey may have a case in several stages, and a move is allowed if it's allowed from any of them. A misspelled stage in a typed roll is taken for one that the moves no longer name, and every move from such a stage is allowed.
- **Movement during the search.** Say that bo is lost inside cy. It's found however often cy moves forward, and whatever other cases do. It's also found if, besides that, one of these happens once: cy moves back, is renamed or leaves the stages, or bo or a folder around it is moved within cy. If there's more such movement, or bo or cy is moved into another case during the search, bo can be missed, and is then plainly gone. The path that's shown has cy where it was when it was opened.
- **The search for gone cases** doesn't list a folder whose link count says that it has no subfolders, if the desk's disk keeps such counts. One that gets them wrong, as a union of disks may, can hide a "found at".

**Saving**
- **The roll stays saved if printing fails.** If it replaced the roll that was compared, the next run won't show those changes again.
- **A failure can leave traces.** A `kill -9` or a power cut can leave a hidden temporary file beside the roll, which the next save removes. If the disk fails at the very last sync, the save is reported to have failed with the new roll in place.
- **The checks have two gaps.** A second mount of a folder in the desk is only looked for on the desk's own disk, and isn't recognized if it's below a folder that can't be read. The old file is checked just before the new roll is written, so one that another program puts there during that write is still replaced.
- **Names are saved as they are,** so a spreadsheet may take one that begins with `=` for a formula.

**Time and memory**
- **A quiet desk** of a million cases took 9 seconds and 430 MB to count on ext4, and a hundred subtotals made no difference that could be measured. Comparing and saving it took up to 16 seconds and 900 MB.
- **Gone cases** add a search, which takes longer if cases have subfolders, since it has to list those cases. Finding a million gone cases took 11 seconds. With another million arrived, it took 23 seconds and 1.2 GB.
- **A desk in use takes longer.** With a million empty cases in eight stages, one of them gone, `--since` with `--save` took 12 seconds when quiet, and 36 with a forward move each second.

## What's proved
The proofs start from the parsed moves and subtotals, and from the disk's answers. They end at the rows that the report is made of. A case here means a name, as under "Shared names" above.

- **A folder that only moves forward is never missed,** even if the desk doesn't settle. It has to be there throughout and keep its name and identity, and a listing has to have every folder that stays put meanwhile.
- **The order follows the moves.** Every forward move leads to a later stage, and each stage that a case can reach by moving back and then forward is listed again.
- **Each name adds exactly one to the Total.** An unsettled survey doesn't count a folder as one case with another if its last full sweep only saw it under a different name.
- **Folders are counted where they were seen.** A settled survey uses one listing of each stage. An unsettled one counts a folder toward every stage that listed it, except in step 5's extra listing.
- **The range of a stage or a subtotal holds its true count,** if no case was missed, and each was somewhere between the stages where one of its folders was seen.
- **Subtotals count a case once at most,** and change no other row's numbers. They come from the same survey as those rows and the roll.
- **The warning is printed** just when the survey judges that the desk didn't settle. Whether it judges rightly is only tested.
- **Reported copies are different folders that both searches found.** Every name that two of the survey's folders share is searched for, and is among the copies to report if both searches find the same two.
- **The only change to any file is the save that `--save` asks for.** It comes after the old roll has been read and the path has passed its two checks, and there's no report unless it succeeded. The checks themselves are only tested.
- **The books balance.** Before + arrived − gone = now, and "now" is the Total.

Two more rules are proved of single steps. That each step is given the right rows, and that its answer is what's saved or printed, is only tested.
- **A roll's rows** have each folder in each stage that it counts toward, and nothing else. "Before" is the number of names in the old rows.
- **Each case is paired once, or else is gone or arrived.** Paired cases share an identity or a name. An old case and a new one that share an identity with each other, and with no other case, are always paired.

## What's only tested
- **Settling.** A settled survey is exact for one moment, and a case that moves back or is renamed has to dodge every sweep to be missed. Both rely on change times, and on the wait for the disk's clock.
- **Unsettled ranges** are no wider than step 5 says. With the subtotals, they all hold at one moment if cases only move forward, and each case that moves back can put a stage's out by one.
- **Identities.** A folder keeps its identity when it's moved, renamed, locked or unlocked. Cases stay apart when a name changes hands, if each is renamed at most once and only moves forward.
- **Copies** are found if they move forward, or back once, and the reported folders existed together. Without birth times, that assumes that their inodes aren't reused between the searches.
- **Gone cases** are found as far as "Limits" says. That relies on change times, and for a move within a case, on the disk's clock agreeing with this machine's. A folder that can't be read makes the search incomplete, and one that was moved or deleted doesn't.
- **The two checks before a save** refuse a path into the desk, and a file that isn't a roll or can't be read. The roll is replaced whole or not at all, and its names and identities survive.
- **The rest** is reading the moves, the subtotals, the roll and the disk, and writing the report. It includes all of "Since the roll" but the rules above, such as the order of pairing, which moves are allowed and what needs attention.

The tests in src/ compare surveys with the full history of a fake desk, on which staff act at generated moments. They also run the commands on a fake disk, and some make each call to it fail in turn. The scripts in test/ race the built program against processes that move, copy and lock real folders, and skip what the machine can't show, such as birth times. Second mounts, disks that keep whole seconds and change times that lag are only imitated.
