# headcount

Counts case folders on Linux while staff keep moving them between stages. A desk is a folder with a subfolder for each stage, and a case is a folder in one of those.

## Running it
Build it with `stet build -o tmp/headcount`, and put that on your PATH. Then, in an empty folder:

    mkdir -p desk/received/ada desk/received/bo desk/screened/cy desk/offered
    cp -r desk/screened/cy desk/offered/
    echo 'received -> screened <-> offered' > moves
    headcount count moves desk

It prints a count or a range for each stage:

    received       2
    screened  0 to 1
    offered   0 to 1
    Total          3

    Copied instead of moved:
      cy: screened, offered

It exits with 0, with 1 if it found copies, or with 2 if it couldn't count. `headcount plan moves` shows the order of the stages, and which are always revisited.

The file of moves has any number of lines like these. The earlier stage is always on the left.

| Line | Meaning |
|-|-|
| `received -> screened -> offered` | cases move forward |
| `received <- offered` | cases move back |
| `screened <-> offered` | both |
| `on hold` | a stage with no moves |
| `# …` | a comment |

## How it counts
1. A *sweep* lists the stages in an order in which every forward move leads to a later one. A case can run ahead of it, but can't get behind it without moving back.
2. A folder is known by its device, inode and birth time, so it's the same one wherever it turns up. Folders that have the same name are one case.
3. Further sweeps revisit the stages that a case can reach after moving back, and any other stage whose change time has moved. To be missed, a case has to move back, or be renamed, during every sweep.
4. The desk has *settled* when two sweeps agree and no stage changed during the second. The counts are then those of one moment, and only copies cause ranges. If a folder that was seen earlier is no longer there, every stage is first listed once more, and that has to agree too.
5. If it hasn't settled after 6 sweeps (`--sweeps N`), the report says so, and counts every case that any sweep saw. A case that was seen in several stages widens the ranges of those, and of the stages listed between them.
6. A name that had several folders is searched for twice more. Only folders that both searches find are reported, since those existed together.

## What's proved
- A sweep sees every folder that exists throughout it and never moves to a stage that's listed earlier, and every forward move leads to one that's listed later. This assumes that Linux lists a folder that stays in place, under one name, for a whole listing.
- An unsettled survey keeps every folder that it saw. Each folder that's kept belongs to exactly one case, which is the one of its name.
- A stage's range holds its true count, provided that each case was somewhere between the stages where one of its folders was seen.
- Duplicates differ in device or inode, and each was found by both searches.
- A stage that a backward move leads to is always listed again.
- The program only reads files.

## What's only tested
- That a settled survey is exact for one moment, and so drops only folders that have left. This relies on the stages' change times.
- That the stages beyond a backward move's target are revisited, and that a case has to dodge every sweep to be missed.
- That ranges are no wider than step 5 says, and that copies do get reported.
- Reading the moves, reading identities from the disk, and the printed report, including its total.

Generated tests compare surveys with the full history of a fake desk, and test/motion.py races the built program against processes that move real folders. It hasn't been tried on a network disk, whose cached listings may break the assumption above. On ext4, a quiet desk of a million cases took 9 seconds and 380 MB.
