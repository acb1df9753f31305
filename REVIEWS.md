# Reviews

## 2027-01-08, of commit 080255a
Tried with the built program, on real folders:
- 8,000 surveys of random quiet desks, with copies, subtotals, and saved and typed rolls. Every report and exit code agreed with a separate model.
- Clerks moving and renaming 3,000 cases during `--since` and `--save`, on ext4 and tmpfs. The Total was always right.
- Every byte in a name, odd labels, locked folders, links and other paths into the desk, pipes, a roll cut short, and 30 saves at once. A failed write and a kill during a save left the old roll whole.
- A million cases took 8 s to count and save, 10 s with all of them gone, and 30 s with 200,000 copied.

Not tried: second mounts, and union or network disks.

### Bugs
**1. A lost case isn't found if the case that it's in moves during the run.**

Input: the moves are `received -> screened -> offered`. The desk has `screened/cy`, `received/bo`, and 20,000 more cases in received, each with a subfolder. Save a roll, and move bo into `screened/cy/`. Run `count moves desk --since roll.csv --save roll.csv`. About two thirds of the way through its 0.4 s, run `mv desk/screened/cy desk/offered/`.

Right answer: `bo: gone from received, found at offered/cy/bo` (or `screened/cy/bo`), and exit code 1, as it gives if cy moves earlier or not at all. README.md says that a gone case is looked for throughout the desk. bo was inside cy the whole time, and cy made one forward move, which is what this program is meant to cope with.

It printed just `bo: gone from received`, with no warning, and exited with 0. The new roll hasn't got bo, so the next run didn't look for it either. Of 20 moments spread evenly over a `--since` run, a move at 8 gave this answer, and at 3 with 2,000 cases.

**2. A roll with CR line ends is refused if a name has a line feed.** This is minor, since it's rare and is reported.

Input: the moves are `received`, whose one case is named a, line feed, b. The roll is `printf 'case,stage,folder\r"a\nb",received,\r'`.

Right answer: `1 before, 0 arrived, 0 gone, 1 now`, as it gives with CR LF line ends. The roll's ticket allows a spreadsheet's line ends and every name, and CR ones are read for other names.

It exited with 2, saying `line 1 of the roll: a quote or a line end is out of place`.

### For the owner to decide
Each of these follows a written rule or limit, and was seen to happen.

**A case can be inside another's folder while the exit code is 0.** Should any of these get a warning? In each, bo is in `screened/cy/bo`.
- A new folder called bo has arrived in bo's old stage. It's paired by name, so nothing at all is reported.
- bo had a copy, which is now in `.Trash`. Only the first path, `.Trash/bo`, is shown and judged.
- The user may not open cy, or bo. The line is just `bo: gone from received`, with no word that the search skipped anything. A desk whose counter may not read the papers would always get this.
- The desk has been restored from a copy, so its identities are new. The other cases are paired by name, but bo isn't looked for by name. The same happens if the roll was cut short inside bo's `folder` cell, which is accepted.

**An unsettled survey puts a case in stages that it can't have been in.** With `received -> screened <-> offered -> hired` and `screened -> rejected`, ada moved once, from screened to rejected. Offered and hired each read `0 to 1`, and so did a subtotal of screened and rejected, which held ada throughout. The roll has ada in hired too. So when ada was then moved from rejected to hired, which isn't allowed, the next survey settled, reported no change and exited with 0.

**Names.**
- A case that was renamed every millisecond was missed by all 16 unsettled surveys, under the warning.
- A case that was locked and renamed was reported as gone and arrived.
- Two unrelated folders called ada count as one copied case, and `ada (copy)` counts as another applicant.
- A case called `=1+1` is saved as it is, so a spreadsheet may run it.

**`--save` replaces any file outside the desk,** even if it isn't a roll. `count moves desk --save moves` replaced the moves, and exited with 0.
