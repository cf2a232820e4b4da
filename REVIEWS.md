# Reviews

## 2027-01-08, at b32f11c

**Tried,** on the built page in Chromium, with real folders for sticks and the page's own `find` command and Linux scripts:

- 152 random sessions of 16 steps, which mixed new listings, scripts, marking, lending, checks, strangers, notes, renames, repacks, Undo and reloads. After each script, the folder was compared with the record, the library, the capacity and the downloaded note. None differed.
- Awkward names such as `__proto__`, `-rf` and `$(y)`, links, a listing and a backup cut short, two tabs, full storage, and opening offline.
- 50,000 files, where a step took up to 4 seconds, and 200,000, where it took up to 17.
- Outside the browser, 40,000 small projects over three months, and about 6,000 libraries of a real size on FAT32, looking for needless moves and for plans that never settle.

The Windows script and commands weren't run, since there was no Windows.

### Bugs

**1. From the second month, the command that the page shows runs an old script, which reports success.**

- *Input:* Sticks A (8,000 bytes) and B (6,000) have *Exact sizes*, and the box for notes is ticked. The library is Go/a (6,000) and Py/a (5,000). Press A's *Linux script*, run the command that's shown under the list, `sh ~/Downloads/update1-a.sh /media/stick`, and mark all as copied. Add Go/new/b (1,000), use a new listing, and do the same again, with the first download still in Downloads.
- *Right answer:* A gets Go/new/b and its new note, as its list says, or else the script fails. The page says "A script does all of this for you", and its command was followed.
- *What happened:* Chromium saved the second script as `update1-a (1).sh`, and the page still showed the command above. That ran last month's script, which asked nothing, printed "The stick is up to date." and exited with 0. A had no Go/new/b, and had the old note. After marking, the page had nothing to do, so the file is recorded on a stick that lacks it.

**2. A check can take the note that the page's own script just wrote for a stranger, and that note then goes stale on the stick.**

- *Input:* Kingston (81 kB), SanDisk (51 kB) and Yoel (71 kB) have *Exact sizes*, and nothing is recorded. The library is x (60,000), Py/b (40,000) and y (20,000). Tick the box, and run all three scripts. Then, without marking, check Kingston, SanDisk and Yoel in that order. Nothing else is changed.
- *Right answer:* No strangers, and nothing to do after the third check. Each stick has just what the page told it to have, and the ticket says of the note that "a check recognizes it". README.md's rule for an unrecorded note is meant to spare someone's own file.
- *What happened:* SanDisk's check found 1 stranger, its WHERE.txt, and so did a second check. SanDisk was then to copy the same note again as WHERE-2.txt. After Py was renamed Python and the scripts were run, WHERE-2.txt said `Python: Yoel`, while WHERE.txt, which a colleague would open, still said `Py: Yoel`. Unticking the box doesn't delete it.
- The first-visit example does it too. Tick the box, and check each stick in order with a listing of just what its first list said to copy. SanDisk ends with 1 stranger, and WHERE-2.txt to copy.

### For the owner to decide

Each of these was seen, except the last. README.md allows for all but the links and the listing that's cut short, which it doesn't mention.

1. **Should a script replace a WHERE.txt that it didn't write?** Put a hand-written one on a stick, tick the box, and run the script with no check first. It's overwritten, and neither the list nor the script mentions that a file was there. The ticket says that such notes are written by hand today.
2. **Should a colleague's file at a library path be overwritten?** The library's notas.txt has 10 bytes, and a colleague saves 777 bytes under that name. The check says "1 of a different size", the list says "Changed", and the script replaces it. If the library's is skipped, the list deletes theirs.
3. **Should 2 GB go when 4 kB would do?** A (5 GB, *Exact sizes*) is recorded with Course/video.mp4 (2,999,996,000), Course/notes.txt (4,000) and debian.iso (2,000,000,000). Tick the box, or let notes.txt grow by a byte. A is to delete debian.iso, which is left out, or is copied to a second stick if there is one. Taking off notes.txt would have been enough. The reason reads "It needs 2 GB, and no stick has more than 2 GB free." This seems rare: ticking the box took at most 56 MB off the sticks of any of the real-sized libraries above.
4. **Should links be reported?** The page's `find` command passes over a linked folder and a linked file, such as Go/index.html. Neither is carried or reported, and *Left out* says "Every chosen file has a stick."
5. **Should a new stick's script ask first?** B has nothing recorded, and its script is given A's folder. It asks nothing, copies B's files there, and replaces A's note with "This is B".
6. **Should a check vouch for a note by its size?** Run A's script and don't mark it. Rename the folder 2026, which is planned for B, to 2027. Use the new listing, and check A. It has nothing to do, though its note still says `2026: B`.
7. **Should plain `du -a` be refused?** Its listing of two 5 MB files is read as 9.77 kB, with no line reported, and both are planned onto a stick of 1 MB.
8. **Should a `find` listing that stops in mid-line be reported?** Cut inside `Py/b.pdf`, it gives a new file `Py/b`, and the files after it are to be deleted. The only sign is the preview's count of what's gone.
9. **Should a stranger's folder in another case be a clash?** A FAT32 stick has the stranger fotos/mine.jpg, and is given Fotos/a.jpg. A check that lists it as fotos/a.jpg, as the stick would, makes the library's own copy a stranger. It's then left out for clashing with itself.
10. **Should a note's room outlast the note?** A (10,000 bytes, *Exact sizes*) is marked with 100 folders of 100 bytes and a note. The next listing is one file of 9,000. It's left out as needing "10.3 kB with the note", though its note would have 11 bytes. Unticking and ticking the box carries it.
11. **Can someone try the Windows script on a spare stick?** It deletes files, and has never been run.
