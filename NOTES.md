# Notes

## Rules that must always hold
1. Reducing a translation leaves each component from 0 to 11 twelfths, and moves it by whole cells
   only.
2. Two of my operations are called duplicates exactly when their matrices match and their
   translations differ by a centering vector, modulo whole cells.
3. If I'm told that my list is a group, it's closed under composition and contains the identity.
4. Each product that I'm told to add is the composition of two of my operations, and I don't have it
   already, up to centering. None is named twice. None is left out, unless I'm told that lines can't
   be in a group, and then none is named.
5. A line that can't be read exactly is pointed out. It's never skipped, rounded or guessed at.
6. Soon after I stop editing, the last report on a file is about what's in it now, and no mistake in
   a file stops the watcher.
7. My files are never changed.
8. If I make any one fix that I'm offered, my list is reported as a closed group, and no fix of the
   three kinds (change, add and delete) is left out, including those to a standard centering line.
9. I'm told that lines can't be in a group only if that's so, and I'm never told to add an operation
   that can't be in one.
10. Writing a translation as a decimal in place of its fraction doesn't change my list's report.

## Other rules
- A file with lines that can't be read gets a report of all those lines, and no other checks.
- Lines that can't be in a group are reported even while centering sums are missing, before the sums.
- A fix never has a coefficient that's too large to be read back.
- A change may turn an operation into a centering line, or the reverse. So where there's an `add`, a
  line with `0,0,0` or a repeated centering vector can always be changed to the same thing.
- An `add` of what's missing only rules out adding a standard centering line. Another line may still
  be changed to one.
- If two standard centering lines each mend a list, both are offered, in the order that README.md
  lists them.
- An operation keeps none of a centering line's components, so in place of one it's written with its
  smallest translation.
- A file whose check runs out of memory is reported as such, with none of its findings, and the other
  files are still checked. The limit is the machine's or the container's memory, or `STET_MEMORY`.
- A decimal is one or more digits with one point before, among or after them, and no spaces inside.
  It may stand for any translation. A point anywhere else, as in `1.0x`, `1.0/2`, `1/2.0`, `0.5.0` or
  `x+.`, gets the message that begins `expected x, y, z or a fraction`, whatever the number's value.
- A decimal is too large when its fraction in lowest terms is. Digits after the point are never too
  many: if they don't come to whole twelfths, that's the message.
- A line with several mistakes is told of one: that it hasn't three components, or else the first
  term that's wrong.
- A component that repeats a term, such as `x-x` or `0.5+x+1/4`, is refused.
- A coefficient is at most 1,000,000 either way, so that products and determinants are exact.
- Listing `0,0,0` as a centering vector, or the same vector twice, isn't a problem.
- Lines may end with LF, CR LF or CR. A byte-order mark is ignored, and a comment may hold any bytes.
- Files and folders whose names begin with a dot are ignored.
- Symbolic links inside the folder aren't followed. One that's named like a list is reported as
  unreadable, as is a pipe, and so is a file or a subfolder that the user may not read.
- A subfolder whose path, with the watched folder's, is over about 4,090 bytes is reported as
  unreadable, at the start or when it arrives. Nothing below it is checked.
- A file is checked 50 ms after it's saved. One that's still open is checked 1 s after its last write.
  A change that Linux doesn't report, as through another hard link or a memory map, is found within
  about a second.
- Every save, and every change to a list's mode or hard links, prints a report, even if it's the same
  as the last one. A change to a folder's mode or times prints one for each list below it, or for
  every list if a folder below it was unreadable.
- A list or a subfolder that can't be read is tried again every second. The same failure isn't
  reported again, unless the list itself is seen to have changed, as by a save.
- A list that has had its report, and whose size and times are still the same, keeps that report while
  reads of it fail.
- A reported list that's deleted or moved away is reported as `removed`, even if a link takes its
  folder's place.
- The watcher exits with 2 within about a second once its path no longer leads to the same folder, as
  when a folder above is moved or a link on the way is repointed. It doesn't move to the new one.
- It also exits with 2 if it's denied the watched folder itself when it has to renew or extend the
  watch. Until then, lists that it can't reach are reported as unreadable.
- An empty folder can be watched, but `--once` refuses it.

### Settled by the owner
- **Format.** A list is a `.sym` file of `x,y,z` triplets, as in the International Tables and CIF,
  with `centering` lines.
- **Sums of centering vectors.** One that isn't listed is named as missing, and duplicates and
  products aren't looked for until it is.
- **Lists that lack no product, and still aren't groups.** An empty list, `x,y,0` and a rotation that
  doesn't suit the centering are each a mistake of their own, and are never called a group.
- **One report needn't complete the group.** Only products of two listed operations are named, so
  adding them may bring up more. A shear, such as `x+y,y,z`, is reported as unable to be in any group.
- **The whole folder isn't searched again every so often.** A list that arrives by a mount or from
  another machine may not be found until the watcher is restarted. That's an accepted limit on rule 6.
- **A link to a subfolder is passed over in silence,** so `--once` can exit with 0 though a list
  behind it is wrong. That's an accepted limit.
- **A report that a subfolder can't be read isn't withdrawn,** even if the subfolder is opened or
  deleted. Its lists are reported once they can be read.
- **A list's length isn't limited.** Other files wait for a very long one, and a report of millions of
  problems can take more memory than the limit allows a check.
- **The times for a list that lacks a centering sum are fine as they are.** Checking its operations
  adds about 5 ms for thousands of them, and the slowest contrived lists take about 0.2 s.
- **`0.33333` isn't read as 1/3,** since a line is never rounded. Thirds, sixths and twelfths have to
  be typed as fractions.
