# Notes

There are no open questions.

## Rules that must always hold
1. Reducing a translation leaves each component from 0 to 11 twelfths, and moves it by whole cells
   only.
2. Two of my operations are called duplicates exactly when their matrices match and their
   translations differ by a centering vector, modulo whole cells.
3. If I'm told that my list is a group, it's closed under composition and contains the identity.
4. Each product that I'm told to add is the composition of two of my operations, and I don't have it
   already, up to centering. None is named twice. None is left out, unless I'm told that lines can't
   be in a group, and then none is named.
5. A line that can't be read exactly is pointed out. It's never skipped, rounded or guessed at.
6. Soon after I stop editing, the last report on a file is about what's in it now, and no mistake in
   a file stops the watcher. The owner has accepted the limits on this that README.md lists.
7. My files are never changed.
8. If I make any one fix that I'm offered, my list is reported as a closed group, and no fix of the
   three kinds (change, add and delete) is left out, including those to a standard centering line.
9. I'm told that lines can't be in a group only if that's so, and I'm never told to add an operation
   that can't be in one.
10. Writing a translation as a decimal in place of its fraction doesn't change my list's report.

## Other rules

### Reading a list
- Lines may end with LF, CR LF or CR. A byte-order mark is ignored, and a comment may hold any bytes.
- A decimal is one or more digits with one point before, among or after them, and no spaces inside.
  A point anywhere but in a translation's decimal, as in `1.0x`, `1.0/2`, `1/2.0`, `0.5.0` or `x+.`,
  gets the message that begins `expected x, y, z or a fraction`. That's so whatever the number's value,
  apart from README.md's known fault with a numerator that's too large.
- A decimal is too large when its fraction in lowest terms is. Digits after the point are never too
  many: if they don't come to whole twelfths, that's the message.
- A component that repeats a term, such as `x-x` or `0.5+x+1/4`, is refused.
- A line with several mistakes is told of one: that it hasn't three components, or else the first
  term that's wrong.

### Problems and fixes
- An empty list, `x,y,0` and a rotation that doesn't suit the centering lack no product, but each is a
  mistake of its own, and is never called a group.
- Lines that can't be in a group are reported even while centering sums are missing, before the sums.
- Listing `0,0,0` as a centering vector, or the same vector twice, isn't a problem. Where there's an
  `add`, such a line can always be changed to the same thing.
- A change may turn an operation into a centering line, or the reverse. An operation in place of a
  centering line is written with its smallest translation.
- An `add` of what's missing only rules out adding a standard centering line. Another line may still
  be changed to one.

### Files and folders
- Files and folders whose names begin with a dot are ignored.
- A symbolic link that's named like a list isn't followed, and is reported as unreadable. So is a pipe,
  and a file or a subfolder that the user may not read.
- An empty folder can be watched.

### Watching
- A file is checked 50 ms after it's saved. One that's still open is checked 1 s after its last write.
  A change that Linux doesn't report, as through another hard link or a memory map, is found within
  about a second.
- Every save, and every change to a list's mode or hard links, prints a report, even if it's the same
  as the last one. A change to a folder's mode or times prints one for each list below it, or for
  every list if a folder below it was unreadable.
- A list or a subfolder that can't be read is tried again every second, and is checked once it can be
  read. The same failure isn't reported again, unless the list itself is seen to have
  changed, as by a save. A report that a subfolder can't be read is never withdrawn, even if the
  subfolder is opened or deleted.
- A list that has had its report, and whose size and times are still the same, keeps that report while
  reads of it fail.
- A reported list that's deleted or moved away is reported as `removed`, even if a link takes its
  folder's place.
- The watcher exits with 2 within about a second once its path no longer leads to the same folder, as
  when a folder above is moved or a link on the way is repointed. It doesn't move to the new one. A
  loop of links is README.md's known fault, and doesn't stop it.
- If the watcher is denied the watched folder itself, it reports the lists that it can't reach as
  unreadable, until it has to renew or extend the watch. Then it exits with 2.
