# Library Across Memory Sticks

This page divides an offline library of manuals and tutorials among memory sticks of different sizes, so that you can carry it to colleagues. It keeps related files together by cutting the folder tree as high up as it can, and it colors each branch by its stick. When the library changes, it tells you the little that has to be copied and deleted.

It runs in your browser, with no server, and after one visit it opens without a connection. It's written in Stet, whose pages are experimental, and it has been tried only in Chromium. To start it, run `stet run --watch` in this folder, and open the address that's printed.

## How to use it

1. Add your sticks. Give each one's free space as its capacity, along with the size on its label and its format.
2. Paste a listing of the library, or open one. The page gives you a command that makes it, for Linux (`find`) and for Windows (`dir /s`, in English or Spanish).
3. In the outline, mark any folder that must stay whole, that must send its index with every piece, or that you want to skip.
4. Open *Copy and delete*, and follow each stick's lists, by hand or with its script. Then press its *Mark as copied*, or *Mark all as copied*.
5. Next month, paste the new listing, and follow the new lists.

When you lend a stick, mark it away. When it returns, mark it back and *Check* it. To tell borrowers where the rest of the library is, tick *Leave a note on each stick*.

Everything is kept in your browser. *Undo* takes back a change, and *Backup* saves the whole project to a file.

## An example

The page opens with a made-up library, so press *Start my own*. Then use *Add a stick* for each of these:

| Name | Capacity | Size on the label | Format |
|-|-|-|-|
| Kingston | 3.8 GB | 4 GB | FAT32 |
| SanDisk | 1.9 GB | 2 GB | FAT32 |

Press *Paste a listing*, paste these lines, and press *Use this listing*:

```
1.5 GB Go/1.mp4
1.5 GB Go/2.mp4
1.2 GB SQL/1.mp4
300 MB SQL/book.pdf
4.7 GB debian.iso
```

The plan gives Go to Kingston and SQL to SanDisk, and the page says "4.5 GB on 2 sticks · 0 folders cut". *Left out* has debian.iso, with the reason "It needs 4.7 GB, which is more than any stick holds."

Open *Copy and delete*, where each stick has two files to copy, and press *Mark all as copied*. A month later the library has gained a video and lost the book, so use this listing:

```
1.5 GB Go/1.mp4
1.5 GB Go/2.mp4
500 MB Go/3.mp4
1.2 GB SQL/1.mp4
4.7 GB debian.iso
```

Each stick's list now has just one line:

| Stick | Action | File | Why |
|-|-|-|-|
| Kingston | Copy | Go/3.mp4 | New |
| SanDisk | Delete | SQL/book.pdf | Gone from the library |

## What is proved, and what is only tested

These promises are **proved** for every listing, set of marks and set of sticks:

- No stick is filled past the capacity that you gave, by the page's estimate of each file's room. That counts repeated index files, the stick's note, and other people's files that a check found on it.
- A folder marked whole is never split. A stick that has any of it has all that's chosen in it. A file is *chosen* unless you skipped it or a folder above it.
- A stick that has any piece of a folder has all that's chosen of that folder's index. No other file is on two sticks.
- Every chosen file is either on a stick or left out with a true reason, and never both. Nothing skipped is on a stick.
- A stick's lists delete just the files that the page believes it holds and that the plan doesn't give it. They copy just the planned files that are missing or changed.

It's **only tested** that the cuts are high and the copying is low, that a listing is read correctly, that the Linux script does what the lists say, that your work is saved, and that the page shows what the rules worked out.

**The Windows script and the two Windows listing commands have never been run,** since there was no Windows to try them on. Tests only check the script's steps and quoting, and read imitations of `dir /s`.

The proofs have these limits:

- They're about the page's records and lists, and not about real sticks. When you mark a stick as copied, the page takes your word.
- They take as given how much room a format needs for a file, a folder or a note, which names it refuses, which names match an index, when two names differ only by case, and when two dates differ.
- They need a listing in which no path is both a file and a folder, and sticks whose ids differ. It's proved that the reader gives such a listing, and that saving or removing a stick keeps the ids apart. What the browser has stored is trusted to be what the page wrote.
- They end at the functions that the page calls. It's only tested that the page gives those the right values.
- They don't say that a plan is the best one, and they don't rule out a panic or a wait without end.

## Open questions

The brief is silent on these, so here's what was decided.

- **What's an index?** It's the files and folders directly inside a marked folder that match its list of names, such as `index.*, thumbnails`.
- **What if a whole folder fits no stick?** All of it is left out, with the reason.
- **What goes when there isn't room for everything?** The page carries as many bytes as it can find room for. It doesn't know what matters most, so skip what doesn't.
- **Fewer cuts, or less copying?** The page prefers less copying, unless you ask for a repack.

## The rules and limits

A rule below is **only tested, unless it's marked as proved,** or is said to be checked each time.

A stick's *record* is the copies and the note that the page believes it holds, which it learns only from marking and checking. A stick is *at hand* unless it's marked away. A *stranger* is someone else's file that a check found on a stick.

### Reading a listing

The preview explains the first five lines that can't be used, and counts them all. No file is taken from them, but you can still use the others. *Left out* then shows every reported line, with its number, text and explanation. They're listed apart from the files, and the number on the tab is the sum of both.

- kB, MB, GB and TB are powers of 1,000. KiB, MiB, GiB, TiB and a lone K, M, G or T are powers of 1,024. A bare number is bytes.
- `1,250 MB` is reported as unclear, since it means different things in English and Spanish. Write `1250 MB` or `1.25 GB`. A size over 10 TB is reported too. A refused size is never read as a different size instead.
- When a line without tabs has a number, a unit and then a path, the number and the unit are its size. There a lone K, M, G or T after a space is part of the name, as in `500 K and R.pdf`. A name such as `4K demo.mp4` needs its size in front, or a tab.
- A line without tabs is reported if it starts with a bare number and ends with a size that has a unit, as `01 Intro.mp4 700 MB` does. A tab (⇥) between the size and the path settles it. If both sides of a tab could be the size, as in `2024⇥700 MB`, the first is.
- A line without tabs is also reported if its first two words could be one number, which is one to three digits and then exactly three. Write `1 250 MB a.mp4` as `1250 MB a.mp4`, or put a tab after the size.
- A line with just a unit between two tabs, such as `700⇥MB⇥a.mp4`, is reported. Put a space before the unit.
- A last line with no date whose path is just `total` is reported, since that's how `du -c` ends. Blank lines after it don't count. Write `./total` for a file of that name.
- The size on a folder's line, the library's own too, is compared with the sum of what's listed directly inside it. A subfolder counts by its own line, or by its contents if it has none. If the folder is larger by more than a tenth of its own size, and also by more than 1 MB, its line is reported with how much is unaccounted for. A smaller shortfall isn't noticed.
- A name from the page's `find` command is taken just as it's written, so `C:` is only a folder there. But it's reported if it has a backslash, a tab, a line break or another control character, or if it isn't in UTF-8. In other listings a backslash separates folders.
- A name from `dir /s` is all that follows the one space after its size, so it keeps any spaces at its start, and loses any at its end.
- Absolute paths lose the folder that they all share. A path that would lead out of the library is refused, which is checked each time one comes from a listing, a backup or the browser's storage.
- Each file that was read is in the outline once, with its size and date, under its own folder, and the outline has nothing else but those folders. *(Proved.)*

The page's two commands are the safest way to make a listing, since other ways have these limits:

- A folder with nothing listed inside passes for a file, unless its path ends in a slash. That goes for the deepest folders from `du -h`, and for an empty one from `du -ab`, which you'll need to skip.
- Plain `du -a` counts in blocks, so its sizes are read as far too small, and no line is reported.
- `du -ah` rounds its sizes, so every check then finds good copies to be of a different size, and has them copied again.
- Some sizes are misread without a word. `a.mp4 1 250 MB` is a file of 250 MB named "a.mp4 1", `1 250MB a.mp4` is one of 1 byte, and `700 megas a.mp4` is one of 700 bytes. A `total` that has a date, is in another language or isn't last passes for a file.

These limits apply to the page's commands too:

- The `find` command doesn't list links, whether to a file or to a folder, so they're neither carried nor reported.
- A listing that's cut short isn't noticed. What it lacks counts as gone from the library, and is to be deleted from the sticks. A line that's cut in its path gives a file with the shorter name.
- It's safer to open the command's file than to paste it. If a line's tabs turn into spaces, its date becomes the start of its path. An editor also changes a name that isn't in UTF-8, and a script that has to copy that file then stops before it changes anything.

### Using a new listing

- Using a listing ends the example and any repack, and keeps your sticks and the box for notes. Outside the example, it also keeps your marks, each stick's strangers, and the paths and sizes in its record. *(Proved.)* The example's marks, records and strangers go without a word.
- A listing's reported lines replace the last listing's, and *Mark all as copied* leaves them alone. *(Proved.)*
- A file has changed if its size has. *(Proved.)* It has also changed if both listings give it a date and those are written differently, even if only daylight saving time has shifted it. So going from `find` to `dir` recopies everything. A copy that was recorded without a date takes the next one that it's listed with. A renamed file is deleted and copied again.
- Marks go by path, so a rename loses them, and the page doesn't guess the new name. The preview names each mark that would be lost under the new listing, even one that's lost already. Each is then shown above the tabs until its path returns or you forget it.
- The lost marks are just those whose path the listing lacks, and the whole and index marks whose path is a file. Forgetting one removes no other mark. *(Proved.)*

### What a stick can hold

- A capacity with no unit is in gigabytes if it's under 1,000, and otherwise in bytes. `7.450` could be either, and is refused. A label is read in the same way, and is refused if it's under the capacity.
- Files and folders are rounded up to the block size that Windows usually gives a stick of that format and label. With no label the capacity picks the block size, which can undercount, and the form says so. On NTFS each file and folder, the library's own too, counts for 1 KiB more. All this is an estimate, which leaves out the file system's other tables. *Exact sizes* turns it off, and refuses nothing.
- A file counts for at least its listed size, and on a stick with a label, the capacity doesn't change that count. *(Proved.)*
- No stick is given anything that it refuses, or anything from under a folder that it refuses. FAT32 refuses a file of 4 GiB or more, and a folder, the library's own too, whose table of names is estimated at over 2 MiB. *(Proved.)*
- That table is estimated at 64 bytes, and for each name 96 more, plus 32 for each full 13 bytes of its length. Every listed name counts, so skipping some doesn't help.
- A stick refuses a name that has one of `" * : < > ? |`, ends in a dot or a space, or has CON, PRN, AUX, NUL, COM1 to COM9 or LPT1 to LPT9, in any case, as its part before the first dot.
- It also refuses the second of two chosen names that differ only by case, even if it has that one already. So a small new Docs can push a large docs off its stick.
- One refused name holds back all that has to go with it. In a whole folder that's the folder, and in the index of the library's own folder it's everything, so every stick is to be emptied. *Left out* names the file, but the preview of the listing gives no warning.
- Colors repeat after ten sticks, so the eleventh has the first one's.

### What is left out

- A file is left out only if no stick could store it, with all that has to go with it, in the room that the plan leaves there. *(Proved.)*
- Its reason is one of these: there are no sticks; each is too small even when empty; each that's large enough refuses the file or folder that's named; one that's large enough refuses it because of its strangers; or one would take it if it were empty. *(Proved, apart from the wording and which stranger is named.)* Sizes in a reason are rounded, so what's needed and what's free can look the same.
- *Left out* and each stick's lists have one line for each of their files, with its path and size. *(Proved.)*
- A clash with a stranger is named whenever it's on a stick whose size and format would do, even if another stick only lacks room. A refused name is blamed before FAT32's limits, since another format wouldn't help, and a crowded folder is blamed before a file's size.
- *Left out* gives the advice for each of its reasons. It suggests skipping or cutting a folder only for lack of room, renaming for a refused name, another format for FAT32's limits, and moving strangers off for a clash or a stick that they fill. With no sticks, it only suggests adding one.

### How a plan is chosen

- This is bin packing. The planner tries six orders and a bounded search, so another arrangement might carry a file that's left out, or move far less. A stick that overflows by a few bytes can give up a 2 GB file where one of 4 kB would have done.
- When the library overflows the sticks anyway, a plan may give up as much as half a percent of their room to save cuts or copying.
- Where the cuts come out the same, the free space is spread among the sticks, so that folders have room to grow.
- With *Leave things in place*, a file moves only if its stick overflows, a mark calls for it, or that makes room for something that would be left out. One that two sticks are recorded with moves only if neither can keep it.
- A plan that was carried out leaves nothing more to do, with one exception. Room is made by moving files for at most twelve new files or whole folders. A thirteenth is left out, and turns up in the lists once you've pressed *Mark all as copied* with nothing waiting, or the page plans again.
- *Repack for fewer cuts* puts cuts before copying, until every stick at hand is done or you use a listing.
- Unless it carries more bytes, a repack never cuts more folders than *Leave things in place* would, nor copies more for the same number of cuts. That's checked each time, and if the repack is worse, the page shows the other plan. Cuts are counted without the library's own folder, and copying includes notes, both with what's waiting and without. A repack that's under way isn't judged again, unless you leave it and choose it anew.

### When the plan is kept

These leave the plan as it is, in any order, so no file moves from one stick's list to another's:

- Marking one stick as copied.
- A *clean* check, which finds just the stick's planned files and its note, at their planned sizes, and all the known strangers, at the sizes that they had. If a stranger has gone or changed its size, the check isn't clean.
- Marking away a stick that has nothing to do. What it already holds isn't waiting, so the others may still delete that.
- Marking a stick back. Even if it has room for a file that's waiting for another stick, the file goes on waiting, though that may take it off every stick at hand.
- Using an unchanged listing, once a stick is marked or cleanly checked for the plan, unless that ends a repack or the example.

It's proved that each of these keeps what the plan was made from, until every stick is done. That's the old record, the choice of repacking, which sticks were away, and the notes' room. It's also proved that any other listing starts from the record. It's only tested that the plan and the lists then stay the same, and that the page notices when a stick has been marked for the plan.

The page plans again from what's recorded when you use any other listing, or change a mark, the choice of repacking, or a stick's capacity, label or format. It does so too when you add, remove or wipe a stick, lend one that has something to do, or use any other check that changes a record. Notes can also make it plan again, as their section says.

Marking or checking the last stick plans again only if that would give no stick anything to do, which is checked each time. Otherwise *Mark all as copied* stays enabled, and does it.

### Marking and lending

- Marking a stick as copied records just its planned files, with their sizes and dates, and its note. It leaves every stranger alone. *(Proved.)*
- Marking or checking one stick keeps the listing, the marks, the sticks and every other stick's record. *(Proved.)*
- A stick that's away can't be marked, checked or wiped, and *Mark all as copied* leaves its record as it was. *(Proved.)*
- It's still planned for, but its lists wait, with its note. It offers no script, and the counts of what's to do leave it out.

These go by which sticks were away when the plan was made:

- A chosen file that's recorded on a stick at hand stays on one at hand, unless none of those could store it, with all that must go with it, in the room that the plan leaves there. It may be left on an away stick that already has it as it's listed, and an index that's also recorded on an away stick is exempt. *(Proved.)* The only copy of an index stays at hand like any other file.
- With *Leave things in place*, if a file's stick at hand can't keep it, it's left on an away stick whose copy is current. If that copy is outdated, the file moves to another stick at hand.
- Otherwise, what an away stick holds stays there as with *Leave things in place*, even in a repack.
- New material goes to a stick at hand with room, unless waiting cuts fewer folders, the library's own aside.

### Checks and strangers

A check takes a listing of the library's folder on a stick, and replaces that stick's record. It's refused if any line can't be used. An empty file says that the folder is empty.

It's proved that a check records nothing that it didn't find, and takes each file for a copy or a stranger, and never both, by the first of these rules that fits:

- A stranger stays one, even if the library gains its path.
- A recorded file or note of the recorded size keeps its record, even an outdated one. The dates on the stick are ignored.
- A file with the planned note's name and size is that note.
- Any other file whose path is recorded there, or is a file's in the library, is a copy. It's current only if it has the library's size.
- The rest are strangers. So if no note was recorded, a file with the note's name and another size is one.

**So a check can't see a change that keeps the size, even in a note, and it takes a colleague's file at a library path for a copy,** which a list may then delete or overwrite.

- A stranger is forgotten when a check no longer finds it, or the stick is wiped.
- Each stranger counts for at least its blocks, and a stick that strangers fill is given nothing, not even an empty file. *(Proved.)* Their folders count too, and a folder that has both strangers and copies is counted for each.
- No stick is given a file that clashes with one of its strangers. *(Proved.)* A clash is the same path, a file against a folder, or, except with *Exact sizes*, a path that differs only by case.
- No list copies over a stranger. Nor does one delete a stranger, so long as that isn't also in the stick's record. *(Proved.)* It's only tested that it never is.
- A stranger's folder doesn't clash with a library folder that differs only by case. But the stick keeps the stranger's spelling, so the next check takes the copies in that folder for strangers, and their originals then clash with them.

### Notes

*Leave a note on each stick* is above the lists, and starts off. A note goes at the top of the library's folder. It's UTF-8 text with no byte-order mark, whose lines end with CR LF:

    This is A
    Go: A
    Py: A, B, left out
    Py/Basics: A
    Py/Web: B, left out

- With notes on, a stick has one just if it's given a file. With them off it has none. *(Proved.)*
- There's a line for each folder at the top of the library, and each directly inside one, that has a chosen file. It names the sticks that the plan gives any of the folder's files, and ends with `left out` if any of them is. *(Proved, apart from writing the text.)* The folders are in the outline's order, and the sticks are in theirs.
- A note's name isn't one that the library or that stick's strangers have at the top, in any case. *(Proved.)* It's the first of WHERE.txt, WHERE-2.txt, WHERE-3.txt and so on that's free. Skipping a file doesn't free its name.
- A note is in its stick's lists like any file, but not in the outline. It's copied when it's new or its size has changed, and deleted once the box is off, the stick is given nothing or the note has another name. *(Proved.)* It's also copied when only its text has changed, as when you rename a stick that it names.
- The scripts write it (the Linux one with `base64`), and *Download the note* gives the same bytes. A browser may save a second note under another name, such as `WHERE (1).txt`, so check its name when you copy it by hand.

A note takes whole blocks, and no stick goes without its note, so a file may move or be left out for it:

- If the notes fit beside a plan, the page doesn't plan again to make room. *(Proved.)* So ticking the box or renaming a stick then moves nothing.
- If one doesn't fit, the page plans again from what's recorded, with room for the longest note set aside on each stick that's given anything. It checks the notes each time, and tries again with a little more if they outgrow that.
- This room counts as used, and as part of what a left-out file needs. *(Proved.)* It can be more than the note takes in the end.
- Once a stick is marked, or recorded by a clean check, the room stays set aside from month to month, even if the notes get shorter. Unticking the box gives it back, and plans again if there was any.
- Until new room has been kept in that way, or with its plan through a loan or a return, it follows the notes' length. So a new name can change the plan for full sticks.

### Scripts

A script deletes only the paths in its lists, and the folders that this empties. It overwrites a file that no check has found, if that's at a path that it copies to or has the note's name, as a hand-written WHERE.txt might.

A script's name ends in twelve digits of its text's SHA-256, as in `update1-kingston-3f9c2b1d07aa.sh`. So scripts that differ have different names, and the commands under the lists name the ones that the buttons download. **A script can't know that it's old.** One from an earlier month still runs, and says that the stick is up to date, so take the command from the page each time.

It stops before it changes anything in these cases:

- The folder that it's run in lacks a file that it's to copy, or the one listed file that it looks for because the stick doesn't have it. That may be a skipped file. So a skipped file that isn't in the library, such as one that you've deleted since or an empty folder from `du -ab`, can stop a script until you make a new listing with the page's command.
- The real stick takes one of its paths for a stranger's. That can happen with *Exact sizes*, which may plan `notas.txt` beside a stranger `Notas.txt`. By hand, you'd have to notice that yourself.

It then asks before changing anything if it has either of these doubts:

- **The files can't show which folder is the library.** They show it when the folder that it's run in has a listed file that the given one lacks. The script looks at the files that it adds or deletes, and at one that's never on this stick. So it asks on a second run too, if the first left the stick with all of those. It always asks if the stick is recorded with every listed path, since a folder that lacks one may be the stick after a run, or the library after you deleted an original. So a file that's being deleted can't show it by itself.
- **It may be the wrong stick,** since the given folder lacks the largest file that this stick alone is keeping unchanged, its note aside. A file is kept alone if no other stick is recorded with it, or is to be given it. Here a stranger counts as recorded. A stick with no such file, such as a new one, can't be told from another. So its script, if it's given another stick's folder, copies its files there and replaces that stick's note without asking.

It gives the doubt, names the stick and both folders, and says which would change. Only `yes`, in lower case, goes on. Anything else, or no input, fails and changes nothing. These checks go by paths, and don't read the files.

### Saving and speed

- Saving, backups and Undo cover the whole project, including reported lines, strangers, loans, notes and a plan that's half done. A project that was saved without loans or notes opens with every stick at hand and the box off.
- Each backup is checked as it's opened. It's refused if it lists a folder as a file, gives two sticks one id, records a stranger as a copy, lists a note as a library file, or has a label that's under its stick's capacity.
- Opening offline and speed were only checked by hand. With 50,000 files, a change takes about a second or less, a new listing or a reload takes one to three, and a check takes about five. Ticking the box for notes takes up to 1.5 seconds, and showing a stick's lists takes up to half a second more for naming its scripts.
- Planning takes about twice as long while a stick is away, twice as long for a repack, and two or three times as long while a file is recorded on two sticks. With all three, 50,000 files took eight seconds. They took four when most had no room and a tenth were an index, and up to seven on twelve full sticks. With 200,000 files, a step took up to 17 seconds.

## For programmers

    stet prove --thorough             # proves the claims
    stet test --thorough --scripts    # runs the tests, some of them in Chromium
    stet release                      # writes the site to site/dist

| In site/src | What it does |
|-|-|
| listing/ | It reads a listing. |
| planning/ | It proposes a plan, and isn't trusted. ranking.stet says which proposal wins. |
| rules/ | It carries out as much of a proposal as the rules allow, and adds whatever else fits. promises.stet states the promises by paths alone. |
| project.stet, project/ | These have what's saved, and each change to it. project/rounds.stet says when a plan is kept. |
| state.stet, views/ | These are the page. |

Generated plans, for any mix of formats and over several months, are compared with a slow model that goes by paths (planning/model.tests). Generated libraries are written as `find` and `dir /s` would write them, and read back. The scripts in test/ run the page's `find` commands and Linux scripts on real folders, with awkward names, swapped folders, strangers and notes. The example above is views/first_months.tests.

The page uses Stet's starter look, tree_view, data_table, code_view, undo, uploads, icons, dialog, tabs, menus, toasts and tooltips. It leaves out panes, because the side panel is a short form that moves under the outline on a phone, and there's nothing to resize. It leaves out diff_view, because the changes are lists of files to sort and search, and zoomable, because the outline already reaches what's too small for the map. The lost marks are a plain list in a warning, and not a data_table, since each is one phrase and a button.
