# Reviews

## 2027-01-08, at b32f11c

**Tried,** on the built page in Chromium, with real folders for sticks and the page's own `find` command and Linux scripts:

- 152 random sessions of 16 steps, which mixed new listings, scripts, marking, lending, checks, strangers, notes, renames, repacks, Undo and reloads. After each script, the folder was compared with the record, the library, the capacity and the downloaded note. None differed.
- Awkward names such as `__proto__`, `-rf` and `$(y)`, links, a listing and a backup cut short, two tabs, full storage, and opening offline.
- 50,000 files, where a step took up to 4 seconds, and 200,000, where it took up to 17.
- Outside the browser, 40,000 small projects over three months, and about 6,000 libraries of a real size on FAT32, looking for needless moves and for plans that never settle.

The Windows script and commands weren't run, since there was no Windows.

### Bugs

**1. From the second month, the command that the page shows runs an old script, which reports success.**

- *Input:* Sticks A (8,000 bytes) and B (6,000) have *Exact sizes*, and the box for notes is ticked. The library is Go/a (6,000) and Py/a (5,000). Press A's *Linux script*, run the command that's shown under the list, `sh ~/Downloads/update1-a.sh /media/stick`, and mark all as copied. Add Go/new/b (1,000), use a new listing, and do the same again, with the first download still in Downloads.
- *Right answer:* A gets Go/new/b and its new note, as its list says, or else the script fails. The page says "A script does all of this for you", and its command was followed.
- *What happened:* Chromium saved the second script as `update1-a (1).sh`, and the page still showed the command above. That ran last month's script, which asked nothing, printed "The stick is up to date." and exited with 0. A had no Go/new/b, and had the old note. After marking, the page had nothing to do, so the file is recorded on a stick that lacks it.

**2. A check can take the note that the page's own script just wrote for a stranger, and that note then goes stale on the stick.**

- *Input:* Kingston (81 kB), SanDisk (51 kB) and Yoel (71 kB) have *Exact sizes*, and nothing is recorded. The library is x (60,000), Py/b (40,000) and y (20,000). Tick the box, and run all three scripts. Then, without marking, check Kingston, SanDisk and Yoel in that order. Nothing else is changed.
- *Right answer:* No strangers, and nothing to do after the third check. Each stick has just what the page told it to have, and the ticket says of the note that "a check recognizes it". README.md's rule for an unrecorded note is meant to spare someone's own file.
- *What happened:* SanDisk's check found 1 stranger, its WHERE.txt, and so did a second check. SanDisk was then to copy the same note again as WHERE-2.txt. After Py was renamed Python and the scripts were run, WHERE-2.txt said `Python: Yoel`, while WHERE.txt, which a colleague would open, still said `Py: Yoel`. Unticking the box doesn't delete it.
- The first-visit example does it too. Tick the box, and check each stick in order with a listing of just what its first list said to copy. SanDisk ends with 1 stranger, and WHERE-2.txt to copy.

### For the owner to decide

Each of these was seen, except the last. README.md allows for all but the links and the listing that's cut short, which it doesn't mention.

1. **Should a script replace a WHERE.txt that it didn't write?** Put a hand-written one on a stick, tick the box, and run the script with no check first. It's overwritten, and neither the list nor the script mentions that a file was there. The ticket says that such notes are written by hand today.
2. **Should a colleague's file at a library path be overwritten?** The library's notas.txt has 10 bytes, and a colleague saves 777 bytes under that name. The check says "1 of a different size", the list says "Changed", and the script replaces it. If the library's is skipped, the list deletes theirs.
3. **Should 2 GB go when 4 kB would do?** A (5 GB, *Exact sizes*) is recorded with Course/video.mp4 (2,999,996,000), Course/notes.txt (4,000) and debian.iso (2,000,000,000). Tick the box, or let notes.txt grow by a byte. A is to delete debian.iso, which is left out, or is copied to a second stick if there is one. Taking off notes.txt would have been enough. The reason reads "It needs 2 GB, and no stick has more than 2 GB free." This seems rare: ticking the box took at most 56 MB off the sticks of any of the real-sized libraries above.
4. **Should links be reported?** The page's `find` command passes over a linked folder and a linked file, such as Go/index.html. Neither is carried or reported, and *Left out* says "Every chosen file has a stick."
5. **Should a new stick's script ask first?** B has nothing recorded, and its script is given A's folder. It asks nothing, copies B's files there, and replaces A's note with "This is B".
6. **Should a check vouch for a note by its size?** Run A's script and don't mark it. Rename the folder 2026, which is planned for B, to 2027. Use the new listing, and check A. It has nothing to do, though its note still says `2026: B`.
7. **Should plain `du -a` be refused?** Its listing of two 5 MB files is read as 9.77 kB, with no line reported, and both are planned onto a stick of 1 MB.
8. **Should a `find` listing that stops in mid-line be reported?** Cut inside `Py/b.pdf`, it gives a new file `Py/b`, and the files after it are to be deleted. The only sign is the preview's count of what's gone.
9. **Should a stranger's folder in another case be a clash?** A FAT32 stick has the stranger fotos/mine.jpg, and is given Fotos/a.jpg. A check that lists it as fotos/a.jpg, as the stick would, makes the library's own copy a stranger. It's then left out for clashing with itself.
10. **Should a note's room outlast the note?** A (10,000 bytes, *Exact sizes*) is marked with 100 folders of 100 bytes and a note. The next listing is one file of 9,000. It's left out as needing "10.3 kB with the note", though its note would have 11 bytes. Unticking and ticking the box carries it.
11. **Can someone try the Windows script on a spare stick?** It deletes files, and has never been run.

## 2027-01-08, second review, at ce3249e

The code is the same as in the review above, so its two bugs and its questions still stand.

**Tried,** on the built page in Chromium:

- 48 random sessions of 14 steps, which mixed the three marks, all four formats, labels, editing, wiping and removing sticks, lending, repacks, backups, Undo and Redo. After each step, the lists on the page were compared with a separate model of the capacity, whole folders, indexes and left-out files. None broke a rule.
- Listings from `du -ab` and `du -ah` of real folders, with their Linux scripts and checks. Also sizes typed in odd ways, a path 1,500 folders deep, editing an index's names, and a phone's width.
- 50,000 files on twelve full sticks, two of them away, with a repack, notes and a backup of 14 MB. A step took up to 7 seconds.
- Outside the browser, about 140,000 small projects and 4,000 libraries of a real size on FAT32. Each plan was compared with the one just before it, as a stick came back, was checked or was repacked.

The Windows script and commands weren't run, since there was no Windows.

### Bugs

The sticks in bugs 1 and 2 have *Exact sizes*, and all their sizes are in MB.

**1. When a lent stick comes back, the page can undo copying that's done, and leave out a file that it had room for.**

- *Input:* A, B and C have 150, 40 and 100. Use the listing a (30), Go/b (50) and Py/c (50), and mark all as copied, which puts all three on A. Mark A away. Use a listing in which Py/c has 80 and Py/new (60) is added. C is to copy a and Py/new. Mark all as copied, and mark A back.
- *Right answer:* A does what was waiting, which is to delete a and copy Py/c. B and C have nothing to do. README.md says that with *Leave things in place* a file moves only if its stick overflows, a mark calls for it, or that makes room for something left out. C has 90 of its 100, there are no marks, and nothing is left out.
- *What happened:* C was to delete a, which it had just been given, and B was to copy it. The same happens with no lending: mark just C as copied, and use the same listing again.
- *It can also cost a file.* A, B and C have 120, 40 and 40, and A is marked with Py/a (30), b (20) and Go/c (60). Mark A away, and use a listing in which b has 40 and Py/new (60) is added. Mark all as copied. B now has Py/a, C has b, Py/new waits for A, and nothing is left out. Mark A back. B is to delete Py/a, and Py/new is left out, with the advice to add a stick. It's still left out after marking all again. Only a repack brought it back.
- In 473 of the real-sized libraries, a file moved off a stick while that was away. In 25 of those, its return added copying, by up to 2.9 GB. None of them lost a file.

**2. *Repack for fewer cuts* can cut more folders, and copy more too.**

- *Input:* A, B and C have 110, 70 and 150. Use the listing Py/a (80), Rust/a (40), Rust/b (40), Go/a (70) and x (30), and mark all as copied. Use it again with Go/new (60) added. The plan cuts 1 folder, copies 90 MB and carries everything. Press *Repack for fewer cuts*.
- *Right answer:* The same plan, since Go has to be cut. README.md says that the planner can miss the best plan, but here the page was already showing it, and the button promises fewer cuts.
- *What happened:* It cut 2 folders, Go and Rust, and was to copy 170 MB. It carried nothing more.
- In 3,000 real-sized libraries on nearly full sticks, with half of the subfolders whole, a repack cut more folders in 7 and the same number in 28, while it copied more and carried no more. One went from 2.7 GB of copying to 21 GB, with three cuts either way.

**3. With an empty folder in a `du -ab` listing, the script won't run, even once that's skipped as README.md says.**

- *Input:* The library has Go/a.pdf and an empty folder, Drafts. The one stick is FAT32, with 1 GB. Use the output of `du -ab`, and untick *Carry it on the sticks* for Drafts. The list is just to copy Go/a.pdf. Run the Linux script in the library's folder.
- *Right answer:* It copies Go/a.pdf. README.md says of such a folder that "you'll need to skip" it, and the library is just as it was listed.
- *What happened:* It printed "Nothing was changed, since this folder has no file Drafts", and exited with 1. It doesn't ask, so there's no way to go on. With the page's own `find` command, skipping big.iso.part and then deleting it from the library stops the script in the same way.

### For the owner to decide

Each of these was seen. README.md allows for the first four, and doesn't mention the last two.

1. **Should a check that finds nothing wrong change the lists?** A (150 kB) and B (120 kB) have *Exact sizes*, and the library is Go/a (30 kB), Go/b (70 kB) and Go/c (70 kB). Run both scripts, and check B before marking. It finds "0 missing, 0 of a different size, 0 strangers", and Go/b then moves from A's list to B's, with no warning. *Mark all as copied* records Go/b on B, though it's really on A. A clean check like that changed the first plan in 114 of 1,000 real-sized libraries. Marking one stick as copied and then away changed it in 133. Until this is settled, mark every stick that's done before you check or lend any.
2. **Should one bad name empty every stick?** The library's own folder sends its index, with the usual names, and two FAT32 sticks are marked with 4 GB. A new listing adds `index.html?C=N;O=D` at the top, such as wget leaves. Every file is left out, and both sticks are to delete all that they have. Likewise, a new Go/aux.html takes all of a whole Go off its stick. *Left out* names the file, but the preview says only "1 new".
3. **Should a newcomer push out its twin in another case?** A FAT32 stick is marked with docs/a.mp4 (2 GB), and a new listing adds Docs/x.txt (1 kB). The 2 GB is to be deleted and left out, and the 1 kB copied.
4. **Should a check allow for rounded sizes?** List the library with `du -ah`, run the script, mark it, and check the stick with the page's command. Each good copy is "of a different size", and is to be copied again. The same happens at the next check.
5. **Should a size that's written with a space or a word be reported?** `1 250 MB b.mp4` is read as a file of 1 byte named "250 MB b.mp4", and `700 megas c.mp4` as one of 700 bytes. Neither is reported, though `1,250 MB` is. A `find` line whose tabs became spaces is taken too, with its date as the start of its path.
6. **Are ten colors enough?** The eleventh stick has the first one's color, and the twelfth has the second's, so their branches look alike on the map.
