# Notes

## Open questions
- **What does a file look like?** SPEC.md gives no format. A list is a `.sym` file of `x,y,z`
  triplets, the notation of the International Tables and of CIF, with `centering` lines.
- **Is a sum of centering vectors a centering vector, if it isn't listed?** Either answer could hide
  a typing mistake. So the report names the sums that aren't listed, and the operations aren't
  compared until they are.
- **What of lists that lack no product, and still aren't groups?** SPEC.md says that a file with no
  duplicates and no missing products is closed and has the identity. That's false of an empty list,
  of `x,y,0` alone, and of a rotation that doesn't map the centering onto itself. Each of those is
  reported as a mistake of its own, and is never called a group.
- **Should one report complete the group?** SPEC.md asks for the products "that would complete the
  group", but also that each is a product of two listed operations. The second wins, so adding the
  named products may bring up more. A list with a shear, such as `x+y,y,z`, never closes.
- **Should the whole folder be searched again every so often?** Linux doesn't report what another
  machine does on a network share, or a new mount. Lists that were reported are polled, but one that
  arrives in those ways isn't found, against rule 6. A search would, but it would keep reading every
  subfolder, including large ones with no lists.
- **Should a link to a subfolder be reported?** It's passed over in silence, so `--once` can exit with
  0 though a list behind it is wrong. Calling it a problem would fail any folder with a link to data.
- **Should a report that a subfolder can't be read be withdrawn?** It isn't, even if the subfolder is
  opened or deleted. Its lists are reported once they can be read.
- **Should a list's length be limited?** It isn't, so other files wait for a very long one, and a
  report of millions of problems can take more memory than the limit allows a check. No space group
  has more than 192 operations, but a limit would refuse a large supercell's list.

## Rules that must always hold
1. Reducing a translation leaves each component from 0 to 11 twelfths, and moves it by whole cells
   only.
2. Two of my operations are called duplicates exactly when their matrices match and their
   translations differ by a centering vector, modulo whole cells.
3. If I'm told that my list is a group, it's closed under composition and contains the identity.
4. Each product that I'm told to add is the composition of two of my operations, and I don't have it
   already, up to centering. None is left out, and none is named twice.
5. A line that can't be read exactly is pointed out. It's never skipped, rounded or guessed at.
6. Soon after I stop editing, the last report on a file is about what's in it now, and no mistake in
   a file stops the watcher.
7. My files are never changed.

## Other rules
- A file with lines that can't be read gets a report of all those lines, and no other checks.
- A file whose check runs out of memory is reported as such, with none of its findings, and the other
  files are still checked. The limit is the machine's or the container's memory, or `STET_MEMORY`.
- Decimals are refused, even exact ones. So is a component that repeats a term, such as `x-x`.
- A coefficient is at most 1,000,000 either way, so that products and determinants are exact.
- Listing `0,0,0` as a centering vector, or the same vector twice, isn't a problem.
- Lines may end with LF, CR LF or CR. A byte-order mark is ignored, and a comment may hold any bytes.
- Files and folders whose names begin with a dot are ignored.
- Symbolic links inside the folder aren't followed. One that's named like a list is reported as
  unreadable, as is a pipe, and so is a file or a subfolder that the user may not read.
- A file is checked 50 ms after it's saved. One that's still open is checked 1 s after its last write.
  A change that Linux doesn't report, as through another hard link, is found within about a second.
- Every save, and every change to a list's mode or hard links, prints a report, even if it's the same
  as the last one. A change to a folder's mode or times prints one for each list below it, or for
  every list if a folder below it was unreadable.
- A reported list that's deleted or moved away is reported as `removed`, even if a link takes its
  folder's place.
- The watcher exits with 2 within about a second once its path no longer leads to the same folder, as
  when a folder above is moved or a link on the way is repointed. It doesn't move to the new one.
- It also exits with 2 if it's denied the watched folder itself when it has to renew or extend the
  watch. Until then, lists that it can't reach are reported as unreadable.
- An empty folder can be watched, but `--once` refuses it.
