# Reviews

## 2027-01-07, of 6d2941d

No wrong verdict, duplicate, missing product or fix was found. There are four lesser bugs.

### What was tried
- 60,000 lists against a separate model: groups of up to 12 operations with up to two slips, typed in
  mixed fractions, decimals, spacing and line endings. Verdicts, duplicates, missing sums and
  products, lines that can't be in a group, and all 41,686 fixes agreed, in order and form too.
- Odd text by hand: misplaced points, numbers at the limits, SHELX and CIF lines, UTF-16, Unicode
  spaces and signs, and file names that aren't UTF-8.
- The watcher on real files: saves by renaming, folders that are swapped, hidden or named like lists,
  links, a pipe, signals, and 20,000 folders. After each of 240 bursts of three editors at once, its
  last reports matched `--once`.
- Supercells of up to 82,944 operations or 1,727 centering vectors, and reports on either side of
  `STET_MEMORY=64M`.
- Not tried: denied permissions (the review ran as root), mounts, and running out of watches.

### Bugs, worst first
1. **A long list with centering lines takes minutes.**
   - Input: Pm-3m in a 6×6×6 supercell, with all 10,368 operations and its 215 centering lines.

     ```python
     from itertools import permutations, product
     shifts = list(product(range(6), repeat=3))
     for t, axes, signs in product(shifts, permutations("xyz"), product("+-", repeat=3)):
         print(",".join(f"{s}{a}+{n}/6" for s, a, n in zip(signs, axes, t)))
     for t in shifts[1:]:
         print("centering " + ",".join(f"{n}/6" for n in t))
     ```
   - Right: its 48 sets of duplicates, in seconds. README.md says that 10,000 operations take about
     8 s, and finding duplicates up to centering is what the program is for.
   - Seen: the 48 problems, after 137 s and 140 s in two runs. Fm-3m in a 3×3×3 supercell (5,184
     operations, 107 centering lines) takes 19 s. The 10,368 operations with one slip and no
     centering lines take 8.5 s, and the first 48 with all the centering lines take 4 ms.
2. **A second write through a memory map isn't noticed while the file stays mapped.** Few editors
   write this way.
   - Input: watch a list of `x,y,z` and `-x,y+1/4,-z`. Map it with Python's `mmap`, change the `4` to
     `2`, wait 2 s, and change it back.
   - Right: a report of the missing product. Rule 6 asks for it, and NOTES.md says that a change that
     Linux doesn't report is found within about a second.
   - Seen: 10 s later, the last report was still `closed group`. The right one came at the close.
3. **The watcher says nothing of a new folder whose path is over 4,096 bytes.** That's unlikely in use.
   - Input: while it watches, nest 25 folders with names of 200 letters, and save a bad list in the last.
   - Right: a report on the list (rule 6), or that the folder can't be read, which `--once` gives.
   - Seen: no report in the next 2 s, and the watcher went on.
4. **One misplaced point gets the wrong message.** The line is still refused.
   - Input: `x+99999999999999999999/2.0,y,z`.
   - Right: `expected x, y, z or a fraction…`, which NOTES.md promises "whatever the number's value".
   - Seen: `a number is too large`.

### For the owner to decide
Each of these was seen, and is as the documents say or allow.
- **The only fix for one slip may be to delete the line, which gives another space group.** P2₁ typed
  as `x,y,z` and `-x,y+1/4,-z` gets just `fix: delete line 2`, which leaves P1. C2 with
  `centering 1/2,1/3,0` gets just `fix: delete line 1`, which leaves P2. The intended line isn't
  offered, since it wouldn't be named as missing, and nothing warns that symmetry is lost.
- **Many SHELX lines still have to be retyped.** P3₁'s `-Y,X-Y,0.33333+Z` is refused, which is the open
  question in NOTES.md. So is any line that keeps its `SYMM`, as in `SYMM -X, 0.5+Y, 0.5-Z`.
- **`--once` exits with 0 beside a wrong list that it passes over in silence.** That's so for one named
  `P21.SYM`, in capitals, and for one behind a link to a subfolder, which is already accepted.
- **Output that's sent to a `.sym` file in the watched folder feeds on itself.**
  `symwatch lists > lists/log.sym` wrote 126 KB in 10 s, as each line of a report is a new bad line.

## 2027-01-07, a second review, of b1675b3

The code is as it was for the review above, so its four bugs stand. This one looked elsewhere. It found
no wrong verdict or fix, and three small bugs that would be rare in use.

### What was tried
- 10,500 lists against a separate model: cubic and hexagonal groups and their subgroups, with up to 74
  operations or 64 centering vectors, skewed axes, shifted origins, shuffled lines and up to two slips.
  In 3,000, lattice translations were split at random between operations and centering lines. Verdicts,
  missing sums and products, lines that can't be in a group, and all 12,418 fixes agreed.
- Denied permissions, on real folders with modes 000, 400 and 100: at the start, later, and on arrival.
- Failing calls: reads, and running out of watches (both injected by `strace`), too few file
  descriptors, a file lease, and an output that's full or closed.
- Saves beside busy writers of other files and folders, each reported in 50 ms. `chmod -R`, `cp -r`,
  `mv` and `rm -r` of 20,000 lists, and signals during a long check.
- Leaks: memory, descriptors and watches stayed level over 10,000 saves and 40 checks that ran out of memory.
- Odd names, folders 1,500 deep, a watched path with `..` or links in it, and links put in place of a
  folder above it. Files that are cut short, padded with NULs or joined to themselves.
- Not tried: mounts and network shares.

### Bugs, worst first
1. **A list whose read fails once isn't read again until it changes.**
   - Input: watch a list of `x,y,z`, and add `-y,x,z` while its read fails, as it might on a share.
     This fails just that one check:

     ```sh
     strace -f -o /dev/null -P "$PWD/lists/a.sym" -e inject=preadv2:error=EIO:when=2..3 symwatch lists
     ```

     Or use `prlimit` to leave the watcher one spare descriptor, for 0.3 s around the save.
   - Right: `missing: -x,-y,z`, soon after the file can be read. Rule 6 asks for it, and no limit that
     the owner has accepted covers it. With no spare descriptor at all, the watcher does recover.
   - Seen: 10 s later, the last report was still `can't be read: the system reported an error`, or
     `too many files are open`. Saving again brought the right one.
2. **The watcher doesn't stop when its path becomes a loop of links.**
   - Input: watch `project/lists`, and run `mv project old; ln -s project project`.
   - Right: exit 2 within about a second, as NOTES.md says, since the path no longer leads to the
     folder. That's what happens if the link leads nowhere, or to another folder.
   - Seen: `a.sym` got `can't be read: the path or the operation is invalid`, and the watcher was still
     running 10 s later.
3. **A missing product can be too large to paste in.** It takes coefficients that no real cell has.
   - Input: `x,y,z`, `-x+2000y+1000000z,y,z` and `x-2000y+1000000z,-y+1000z,z`.
   - Right: README.md says, with no exception, that what follows `missing:` can be pasted into the list.
     The product itself is correct, and rule 4 requires it, so the promise may be what's wrong.
   - Seen: `missing: -x+2000000z,-y+1000z,z`, which once pasted gets `a number is too large`.

### For the owner to decide
Each of these was seen, and the ticket on fixes allows the first.
- **A centering line that's forgotten or mistyped may get no fix, though one line mends the list.**
  README.md says that the program "says how to mend a list that has one slip". Take I4₁/a:

      x,y,z
      -x+1/2,-y,z+1/2
      -y+3/4,x+1/4,z+1/4
      y+3/4,-x+3/4,z+3/4
      -x,-y,-z
      x+1/2,y,-z+1/2
      y+1/4,-x+3/4,-z+3/4
      -y+1/4,x+1/4,-z+1/4

  With `centering 1/2,1/2,1/2` it's a closed group. Without that line, or with `centering 1/2,1/2,0`,
  it gets eight missing products and no fix. With `centering 1/2,1/2,1/3`, it's only told to add
  `centering 0,0,2/3`, which leads away from the group.
- **Running out of watches stops the watcher with a misleading reason.** It exits with 2 and says
  `too many files are open`, at the start or at a new subfolder. That suggests `ulimit -n`, but the
  limit to raise is `fs.inotify.max_user_watches`. Neither README.md nor NOTES.md mentions it.
- **A lease on one list holds up all the others.** File servers can take these. While another program
  kept a write lease on `a.sym` and ignored the request to give it up, a save of `b.sym` waited 45 s.
