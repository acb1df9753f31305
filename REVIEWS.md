# Reviews

## 2027-01-08, of commit 080255a
Tried with the built program, on real folders:
- 8,000 surveys of random quiet desks, with copies, subtotals, and saved and typed rolls. Every report and exit code agreed with a separate model.
- Clerks moving and renaming 3,000 cases during `--since` and `--save`, on ext4 and tmpfs. The Total was always right.
- Every byte in a name, odd labels, locked folders, links and other paths into the desk, pipes, a roll cut short, and 30 saves at once. A failed write and a kill during a save left the old roll whole.
- A million cases took 8 s to count and save, 10 s with all of them gone, and 30 s with 200,000 copied.

Not tried: second mounts, and union or network disks.

### Bugs
**1. A lost case isn't found if the case that it's in moves during the run.**

Input: the moves are `received -> screened -> offered`. The desk has `screened/cy`, `received/bo`, and 20,000 more cases in received, each with a subfolder. Save a roll, and move bo into `screened/cy/`. Run `count moves desk --since roll.csv --save roll.csv`. About two thirds of the way through its 0.4 s, run `mv desk/screened/cy desk/offered/`.

Right answer: `bo: gone from received, found at offered/cy/bo` (or `screened/cy/bo`), and exit code 1, as it gives if cy moves earlier or not at all. README.md says that a gone case is looked for throughout the desk. bo was inside cy the whole time, and cy made one forward move, which is what this program is meant to cope with.

It printed just `bo: gone from received`, with no warning, and exited with 0. The new roll hasn't got bo, so the next run didn't look for it either. Of 20 moments spread evenly over a `--since` run, a move at 8 gave this answer, and at 3 with 2,000 cases.

**2. A roll with CR line ends is refused if a name has a line feed.** This is minor, since it's rare and is reported.

Input: the moves are `received`, whose one case is named a, line feed, b. The roll is `printf 'case,stage,folder\r"a\nb",received,\r'`.

Right answer: `1 before, 0 arrived, 0 gone, 1 now`, as it gives with CR LF line ends. The roll's ticket allows a spreadsheet's line ends and every name, and CR ones are read for other names.

It exited with 2, saying `line 1 of the roll: a quote or a line end is out of place`.

### For the owner to decide
Each of these follows a written rule or limit, and was seen to happen.

**A case can be inside another's folder while the exit code is 0.** Should any of these get a warning? In each, bo is in `screened/cy/bo`.
- A new folder called bo has arrived in bo's old stage. It's paired by name, so nothing at all is reported.
- bo had a copy, which is now in `.Trash`. Only the first path, `.Trash/bo`, is shown and judged.
- The user may not open cy, or bo. The line is just `bo: gone from received`, with no word that the search skipped anything. A desk whose counter may not read the papers would always get this.
- The desk has been restored from a copy, so its identities are new. The other cases are paired by name, but bo isn't looked for by name. The same happens if the roll was cut short inside bo's `folder` cell, which is accepted.

**An unsettled survey puts a case in stages that it can't have been in.** With `received -> screened <-> offered -> hired` and `screened -> rejected`, ada moved once, from screened to rejected. Offered and hired each read `0 to 1`, and so did a subtotal of screened and rejected, which held ada throughout. The roll has ada in hired too. So when ada was then moved from rejected to hired, which isn't allowed, the next survey settled, reported no change and exited with 0.

**Names.**
- A case that was renamed every millisecond was missed by all 16 unsettled surveys, under the warning.
- A case that was locked and renamed was reported as gone and arrived.
- Two unrelated folders called ada count as one copied case, and `ada (copy)` counts as another applicant.
- A case called `=1+1` is saved as it is, so a spreadsheet may run it.

**`--save` replaces any file outside the desk,** even if it isn't a roll. `count moves desk --save moves` replaced the moves, and exited with 0.

## 2027-01-08, a second review, of commit d6f73f7
The code is as it was above, so those bugs stand. This looked where that review didn't, with the built program and real folders:
- 3,278 surveys of random moves files on ext4 and tmpfs, while cases moved forward, moved back once or took over each other's names. Each was checked against a log of the moves, and 1,161 didn't settle. The Total was always right, and no case was called gone or arrived, then or by the next run. Settled counts were those of one moment. So were unsettled ranges and subtotals, where no case moved back.
- A disk error in each open, read, listing, stat, write, sync and rename of a run, one at a time, and six signals at 60 moments each. No count was wrong. The errors left the roll either as it was or replaced.
- Moves with a byte-order mark, CR LF or CR line ends, bad arrows and circles. Malformed rolls with each line end, and the line that's named. Names of 255 bytes.
- A desk and stages that may only be listed, or only entered. A desk reached by a link from another disk. Saving by way of `/dev/fd`, `/proc` and a hard link into the desk.
- Deep folders on a desk that's in use, and a million cases with subfolders, in eight stages.

Not tried: second mounts, and union or network disks.

### Bug
**3. A lost case isn't found if another applicant has very deep folders, and an unrelated case moves.** Unlike in bug 1, neither the lost case nor the one that it's in moves. It's rare, since it takes over 60 levels of folders, but there's no warning.

Input: the moves are `received -> screened <-> offered`, and the desk has `received/ada`, `received/bo`, `screened/al` and `screened/cy`. In al are 70 levels of `old/old/…`, and at the bottom 20,000 folders that each have a subfolder. Save a roll, and move bo into `screened/cy/`. Run `count moves desk --since roll.csv --save roll.csv`. Halfway through its 0.5 s, run `mv desk/received/ada desk/screened/`.

Right answer: `bo: gone from received, found at screened/cy/bo`, and exit code 1, as it gives if ada stays put. README.md says that a gone case is looked for throughout the desk, and the roll's ticket says "at any depth". Every folder could be read.

It printed just `bo: gone from received`, exited with 0, and saved a roll without bo. Of 20 moments spread evenly over the run, a move at 14 did this, and at none with 60 levels. The 20,000 folders only make it likelier. With 100 empty levels, and another case going in and out of screened every 2 ms, 13 of 20 runs didn't find bo.

### For the owner to decide
Each of these was seen to happen.

**More ways for bo to be in `screened/cy/bo` while the exit code is 0.** With `--save`, none is looked for again.
- The report couldn't be written, as to a full disk. That run exits with 2, but has replaced the roll, so the next one says `0 gone` and nobody ever sees bo's line. NOTES.md allows this.
- The disk gave one I/O error while the search was at screened, cy or bo. It's skipped without a word, as a locked folder is. The same error during the count gives exit code 2.
- Two applicants were both called bo, and one was dropped into cy. The report of a copy goes away, and nothing else is said.
- The desk is a link, and was pointed at another desk during the run. The counts were the old desk's, but bo wasn't found.

**A stage whose name begins with `#` can lose a line of the moves.** With `received -> screened -> #2 interview` and then `#2 interview -> offered`, the second line is a comment. So offered had no row, and the Total left out its case, with exit code 0. Should such a name be refused?

**A slip in a typed roll's stage hides a move that isn't allowed.** `ada, offered,` with a space, or `ada,Offered,`, is a stage that's "no longer named". So ada's move back to received was listed without "which isn't allowed", and the exit code was 0.

**A typed roll can raise a false alarm.** di had been moved to `withdrawn/di`, and ada had a subfolder `references/di`. It said `found at received/ada/references/di`, and exited with 1.

**A million cases can take over a minute on a desk that's in use.** The roll's ticket asks for "well under a minute", and README.md only times quiet desks. These are for `--since` with `--save`, with eight stages and one case gone:

| Cases | Quiet | One forward move a second |
|-|-|-|
| Empty | 25 s | 44 to 50 s |
| With three subfolders each | 35 to 41 s | 62 to 71 s |

On that desk, a case that went back and forth once a second was missed in one of two surveys, under the warning, and dropped off the roll.

**A stage may be called `Total`,** though a subtotal may not. The table then has two rows of that name.
