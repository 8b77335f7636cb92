# Reviews

## 2027-01-07, of 6d2941d

No wrong verdict, duplicate, missing product or fix was found. There are four lesser bugs.

### What was tried
- 60,000 lists against a separate model: groups of up to 12 operations with up to two slips, typed in
  mixed fractions, decimals, spacing and line endings. Verdicts, duplicates, missing sums and
  products, lines that can't be in a group, and all 41,686 fixes agreed, in order and form too.
- Odd text by hand: misplaced points, numbers at the limits, SHELX and CIF lines, UTF-16, Unicode
  spaces and signs, and file names that aren't UTF-8.
- The watcher on real files: saves by renaming, folders that are swapped, hidden or named like lists,
  links, a pipe, signals, and 20,000 folders. After each of 240 bursts of three editors at once, its
  last reports matched `--once`.
- Supercells of up to 82,944 operations or 1,727 centering vectors, and reports on either side of
  `STET_MEMORY=64M`.
- Not tried: denied permissions (the review ran as root), mounts, and running out of watches.

### Bugs, worst first
1. **A long list with centering lines takes minutes.**
   - Input: Pm-3m in a 6×6×6 supercell, with all 10,368 operations and its 215 centering lines.

     ```python
     from itertools import permutations, product
     shifts = list(product(range(6), repeat=3))
     for t, axes, signs in product(shifts, permutations("xyz"), product("+-", repeat=3)):
         print(",".join(f"{s}{a}+{n}/6" for s, a, n in zip(signs, axes, t)))
     for t in shifts[1:]:
         print("centering " + ",".join(f"{n}/6" for n in t))
     ```
   - Right: its 48 sets of duplicates, in seconds. README.md says that 10,000 operations take about
     8 s, and finding duplicates up to centering is what the program is for.
   - Seen: the 48 problems, after 137 s and 140 s in two runs. Fm-3m in a 3×3×3 supercell (5,184
     operations, 107 centering lines) takes 19 s. The 10,368 operations with one slip and no
     centering lines take 8.5 s, and the first 48 with all the centering lines take 4 ms.
2. **A second write through a memory map isn't noticed while the file stays mapped.** Few editors
   write this way.
   - Input: watch a list of `x,y,z` and `-x,y+1/4,-z`. Map it with Python's `mmap`, change the `4` to
     `2`, wait 2 s, and change it back.
   - Right: a report of the missing product. Rule 6 asks for it, and NOTES.md says that a change that
     Linux doesn't report is found within about a second.
   - Seen: 10 s later, the last report was still `closed group`. The right one came at the close.
3. **The watcher says nothing of a new folder whose path is over 4,096 bytes.** That's unlikely in use.
   - Input: while it watches, nest 25 folders with names of 200 letters, and save a bad list in the last.
   - Right: a report on the list (rule 6), or that the folder can't be read, which `--once` gives.
   - Seen: no report in the next 2 s, and the watcher went on.
4. **One misplaced point gets the wrong message.** The line is still refused.
   - Input: `x+99999999999999999999/2.0,y,z`.
   - Right: `expected x, y, z or a fraction…`, which NOTES.md promises "whatever the number's value".
   - Seen: `a number is too large`.

### For the owner to decide
Each of these was seen, and is as the documents say or allow.
- **The only fix for one slip may be to delete the line, which gives another space group.** P2₁ typed
  as `x,y,z` and `-x,y+1/4,-z` gets just `fix: delete line 2`, which leaves P1. C2 with
  `centering 1/2,1/3,0` gets just `fix: delete line 1`, which leaves P2. The intended line isn't
  offered, since it wouldn't be named as missing, and nothing warns that symmetry is lost.
- **Many SHELX lines still have to be retyped.** P3₁'s `-Y,X-Y,0.33333+Z` is refused, which is the open
  question in NOTES.md. So is any line that keeps its `SYMM`, as in `SYMM -X, 0.5+Y, 0.5-Z`.
- **`--once` exits with 0 beside a wrong list that it passes over in silence.** That's so for one named
  `P21.SYM`, in capitals, and for one behind a link to a subfolder, which is already accepted.
- **Output that's sent to a `.sym` file in the watched folder feeds on itself.**
  `symwatch lists > lists/log.sym` wrote 126 KB in 10 s, as each line of a report is a new bad line.
