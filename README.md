# Library Across Memory Sticks

A page that divides an offline library among mismatched memory sticks. It cuts the folder tree as high up as it can, colors each branch by its stick, and next month tells you the little that has to be copied and deleted. It has no server, and after one visit it opens without a connection.

1. **Add your sticks,** each with its capacity, the size on its label and its format.
2. **Paste a listing,** or open one. The page gives you the command for Linux (`find`) and for Windows (`dir /s`, in English or Spanish). Lines such as `12 MB Manuals/go.pdf` work too.
3. **Mark folders** in the outline: keep one whole, send its index with every piece, or skip it.
4. **Follow the copy and delete lists,** by hand or with a stick's script, and then press its *Mark as copied*, or *Mark all as copied*. Tick *Leave a note on each stick* to tell borrowers where the rest is.
5. **Mark a stick away** when you lend it. When it returns, mark it back and *Check* it.
6. **Next month,** paste the new listing.

Everything is kept in your browser, and *Backup* saves it to a file. The page is written in Stet, whose pages are experimental. It has been tried only in Chromium.

    stet run --watch                  # serves the page
    stet prove --thorough             # proves the claims
    stet test --thorough --scripts    # runs the tests, some of them in Chromium
    stet release                      # writes the site to site/dist

## Open questions

The brief is silent on these, so here's what was decided.

- **What's an index?** The files and folders directly inside a marked folder that match its list of names, such as `index.*, thumbnails`.
- **What if a whole folder fits no stick?** All of it is left out, with the reason.
- **What goes when there isn't room for everything?** The page carries as many bytes as it can find room for. It doesn't know what matters most, so skip what doesn't.
- **Fewer cuts, or less copying?** Less copying. *Repack for fewer cuts* reverses that until every stick at hand is done, or you use a new listing.

The rules for lending leave this open.

- **What if a stick returns with room for a file that's waiting for another?** The file goes on waiting, even if that takes it off every stick at hand, since a return leaves the plan as it is.

## The rules

The planner (site/src/planning) only proposes. The code in site/src/rules carries out as much of that as the rules allow, and then adds whatever else still fits. The rules below are **proved** for every listing, set of marks, set of sticks and proposal, except where they say otherwise.

They use a few words in a set way. A file is *chosen* unless you skipped it or a folder above it. A stick's *record* is what the page believes it holds. A stick is *at hand* unless it's marked away. A *stranger* is someone else's file that a check found on a stick.

**The plan**

- Each file that was read from the listing is in the tree once, with its size and date, under its own folder. The tree has nothing else but those folders.
- No stick is filled past the capacity that you gave, by the page's estimate of each file's room. That counts repeated index files, the stick's note and its strangers. Each stranger counts for at least its blocks, and a stick that they fill is given nothing.
- A folder marked whole is never split. A stick that has any of it has all that's chosen in it.
- A stick that has any piece of a folder has all that's chosen of that folder's index.
- No file is on two sticks, unless it's part of an index.
- Every chosen file is either on a stick or left out with a reason, and never both. Nothing skipped is on a stick.
- A file is left out only if no stick could store it, with all that has to go with it, in the room that the plan leaves there.
- The reason is true. It's one of these: there are no sticks; each is too small even when empty; each that's large enough refuses the file or folder that's named; one that's large enough refuses it because of its strangers; or one would take it if it were empty.
- No stick is given anything that it refuses, or anything from under a folder that it refuses. So FAT32 gets no file of 4 GiB or more, and nothing from under a folder whose table of names is estimated at over 2 MiB.
- No stick is given a file that clashes with one of its strangers.
- When a plan is made, a chosen file that's recorded on a stick at hand stays on one at hand, unless none of those could store it in the room that the plan leaves there. It may be left on an away stick that already has it as it's listed, and an index that's also recorded on an away stick is exempt.

**The lists**

- A stick's lists delete just the recorded files that the plan doesn't give it, and copy just the planned files that are missing or changed. So following them turns its record into its plan. Its note counts as one of its files.
- Those lists and *Left out* have one line for each of their files, with its path and size.
- No list copies over a stranger. Nor does one delete a stranger, so long as that isn't also in the stick's record, which is only tested.

**Marking, checking and new listings**

- Marking a stick as copied records just its planned files, with their sizes and dates, and its note. It leaves every stranger alone.
- A stick that's away isn't marked, checked or wiped, and *Mark all as copied* leaves its record as it was.
- Marking or checking one stick leaves every other's record as it was.
- Marking or checking one stick keeps the listing, the marks and the sticks. Until every stick is done, marking it or a clean check also keeps what the plan started from: the old record, the choice of repacking, which sticks were away, and the notes' room. So does a return, or lending a stick that has nothing to do. That the plan then stays the same is only tested.
- A check takes each file that it finds for a copy or a stranger, and never both, by the rules for checks and notes below. It records nothing that it didn't find.
- Using a listing ends the example and any repack, and keeps your sticks and the box for notes. Outside the example, it also keeps your marks, each stick's strangers, and the paths and sizes in its record.
- An unchanged listing keeps what the plan started from, if the page has noted that a stick is marked for that plan and no repack ends. Noting that is only tested. Any other listing starts from the record.
- A listing's reported lines replace the last listing's, and *Mark all as copied* leaves them alone.
- The lost marks are just those whose path the listing lacks, and the whole and index marks whose path is a file. Forgetting one removes no other mark.

**Notes**

- With notes on, a stick has one just if it's given a file. With them off it has none.
- A note's name isn't one that the library or that stick's strangers have at the top.
- A note says what the plan says. It's proved that the page picks the right folders, finds the right sticks for each, and knows whether any of each is left out. Writing that into the note is only tested.
- A note is copied when it's new or its text has changed. That's proved for a new note, and for a change of size. A change that keeps the size is only tested.
- If the notes fit beside a plan, the page doesn't plan again to make room. That ticking the box then moves nothing is only tested.
- Room that's set aside for a note counts as used when a file is left out, and in its reason. Nothing proves that this room is no larger than it needs to be.

site/src/rules/promises.stet states the rules about marks and chosen files in terms of paths alone.

**Where the proofs stop:**

- They're about the page's records and lists, and not about real sticks. Marking is taken on trust, and what a script does is only tested.
- They take as given how much room a format needs for a file, a folder or a note, which names it refuses, which names match an index, when two names differ only by case, and when two dates differ. It's only proved that a file counts for at least its listed size, that the capacity doesn't change that count on a stick with a label, and that a new size is a change.
- They need a listing in which no path is both a file and a folder, and sticks whose ids differ. It's proved that the reader gives such a listing, and that saving or removing a stick keeps the ids apart. What the browser has stored is trusted to be what the page wrote.
- They end at the functions that the page calls. It's only tested that the page gives those the right values, such as each stick's strangers and the box for notes, and that it draws their answers.
- They don't say that a plan is the best one. Another arrangement might carry a file that's left out, or move far less.
- They don't rule out a panic, or a wait without end.

These are **checked at run time**: a path from a listing, a backup or the browser's storage is refused if it would lead out of the library. A backup is also refused if it lists a folder as a file, gives two sticks one id, records a stranger as a copy, lists a note as a library file, or has a label that's under its stick's capacity. When the last stick is marked by itself or checked, the page compares a new plan with the one that's showing, and keeps the old if they differ. A repack is compared with the plan that leaves things in place before it's shown. Notes are made to fit by measuring them after each plan, and trying again.

These are **only tested**:

- Reading a listing, and reporting its bad lines and its folders' shortfalls. Generated libraries of many folders are written as `find` and `dir /s` would write them, and every file has to come back. The page's `find` command is also run on real names with every byte in them.
- Rounding to blocks, NTFS's records, FAT32's tables of names, refused names, dates, and the figures for each branch. Generated plans, for any mix of formats and over several months, are compared with a slow model that goes by paths.
- Matching an index's names.
- That an away stick keeps what it holds, and that new material waits only to save a cut. Generated plans are compared with the slow model.
- That a file which two sticks are recorded with moves only if neither can keep it. Plans from generated records of half-done work are compared with the slow model.
- That marking a stick leaves the others' lists word for word, in any order and after a reload, and when a repack ends. Also that no order of marks, clean checks, loans of finished sticks, returns and unchanged listings changes the plan.
- That no stranger is ever recorded as a copy as sticks are lent, changed, checked and marked over the months, which is what keeps it off the delete lists. Also the room for strangers' folders, which stranger a reason names, and a check's preview.
- Each note's text, which is compared with the slow model's, and that the scripts carry the bytes that are downloaded. Also that the tries at making room end, that marking keeps the room and so the plan, that a full stick has nothing more to do once it's marked, and that a new name then moves nothing unless a note outgrows its stick.
- The wording of each reason and of the advice, and that a name is blamed before FAT32's limits.
- The figures by which a repack is compared, which generated projects work out again from paths.
- That cuts are high and copying is low, and that a plan which was carried out leaves nothing more to do. This is bin packing. The planner tries six orders and a bounded search, so it can miss the best plan.
- Saving, Undo, backups and what the page shows, including lost marks and unusable lines. A project and a backup from the first version are opened too.
- That scripts which differ have different names, and that the page's commands give those names.
- The Linux script, which a test runs on real folders with awkward names, listed by the page's own `find` command. Another swaps the folders at every step of a run, and gives it the wrong stick. A third lists a stick with the check's command, and runs the script beside strangers. A fourth has it write, replace and delete notes.

**The Windows script and the two Windows listing commands have never been run,** since there was no Windows to try them on. That includes the question that the script asks, and its writing of a note. Tests check the script's steps and quoting, and read hand-written and generated imitations of `dir /s`.

Opening offline and speed were checked by hand. With 50,000 files, a change took under a second, and a new listing or a reload took one to three. A plan took about four seconds when most of those files had no room and a tenth of them were an index. Planning takes about twice as long while a stick is away, twice as long for a repack, and two or three times as long while a file is recorded on two sticks. With all three, it took eight seconds. Naming a stick's scripts adds up to half a second when its lists are shown. A check of 50,000 files took about five seconds, from pasting it to the new plan. Ticking the box for notes took 0.7 seconds with 50,000 files in 5,000 folders, and 1.5 when room had to be made.

## How a listing is read

The preview explains the first five lines that can't be used, and counts them all. No file is taken from them. You can still use the others. *Left out* then has every reported line, with its number, text and explanation, until the next listing is used. They're counted and listed apart from the files, and the number on the tab is the sum of both. They're saved and backed up with the listing, and follow Undo.

- kB, MB, GB and TB are powers of 1,000. KiB, MiB, GiB, TiB and a lone K, M, G or T are powers of 1,024.
- `1,250 MB` is refused as unclear, since it means different things in English and Spanish. Write `1250 MB` or `1.25 GB`. A size over 10 TB is refused too. A refused size is reported, and is never read as a different size instead.
- When a line without tabs has a number, a unit and then a path, the number and the unit are its size. There a lone K, M, G or T after a space is part of the name, as in `500 K and R.pdf`. A name such as `4K demo.mp4` needs its size in front, or a tab.
- A line without tabs that starts with a bare number and ends with a size that has a unit, such as `01 Intro.mp4 700 MB`, could mean either, and is reported. A tab between the size and the path settles it. If both sides of a tab could be the size, as in `2024⇥700 MB`, the first is.
- A line without tabs whose first two words could be one number, which is one to three digits and then exactly three, is reported. Write `1 250 MB a.mp4` as `1250 MB a.mp4`, or put a tab after the size.
- A line with just a unit between two tabs, such as `700⇥MB⇥a.mp4`, is reported. Put a space before the unit.
- A last line with no date whose path is just `total` is reported, since that's how `du -c` ends. Blank lines after it don't count. Write `./total` for a file of that name.
- The size on a folder's line, the library's own too, is compared with the sum of what's listed directly inside it. A subfolder counts by its own line, or by its contents if it has none. If the folder is larger by more than a tenth of its own size, and also by more than 1 MB, its line is reported with how much is unaccounted for.
- A name from the page's `find` command is reported if it has a backslash, a tab, a line break or another control character, or if it isn't in UTF-8. In other listings a backslash separates folders.
- Otherwise a name from that command is taken just as it's written. A name from `dir /s` is all that follows the one space after its size, so it keeps any spaces at its start, and loses any at its end.

These rules have limits, so the page's two commands are the safest way to make a listing:

- A smaller shortfall isn't noticed.
- A folder with nothing listed inside passes for a file, unless its path ends in a slash. That goes for the deepest folders from `du -h`, and for an empty one from `du -ab`, which you'll need to skip.
- A bare number always means bytes, so plain `du -a`, which counts in blocks, won't do.
- Some sizes are still misread without a word. `a.mp4 1 250 MB` is a file of 250 MB named "a.mp4 1", `1 250MB a.mp4` is one of 1 byte, and `700 megas a.mp4` is one of 700 bytes. A `total` that has a date, is in another language or isn't last passes for a file.

These limits apply to the page's commands too:

- Links aren't listed by the `find` command, whether to a file or to a folder, so they're neither carried nor reported.
- A listing that's cut short isn't noticed. What it lacks counts as gone from the library, and is to be deleted from the sticks.

Open that command's file, and don't paste it, if a name may not be in UTF-8. An editor changes such a name, and a script that has to copy it then stops before it changes anything.

## Marking, lending and checking a stick

All of this follows Undo, and is saved and backed up. In a project from before, every stick is at hand.

**These leave the plan as it is,** in any order, so no file moves from one stick's list to another's:

- *Mark as copied*, which records one stick alone.
- A *clean* check, which finds just the stick's planned files and its note, at their planned sizes, and the strangers that were known, at the sizes that they had.
- Marking away a stick that has nothing to do. What it already holds isn't waiting, so the others may still delete that.
- Marking a stick back.
- Using an unchanged listing, once a stick is marked or cleanly checked for the plan, unless that ends a repack or the example.

The page plans again from what's recorded when you use any other listing, or change a mark, the choice of repacking, or a stick's capacity, label or format. It does so too when you add, remove or wipe a stick, lend one that has something to do, or use any other check that changes a record, and it may to make room for a note. Marking or checking the last stick plans again only if that would give no stick anything to do. Otherwise *Mark all as copied* stays enabled, and does it.

**A stick that's away** is still planned for, but its lists wait. It offers no script, and can't be marked as copied, checked or wiped. *Mark all as copied* passes over it, and the counts of what's to do leave it out. These rules go by which sticks are away when the plan is made:

- A file that's recorded on a stick at hand is sent to wait only if no stick at hand has a place for it, with all that must go with it. Repeated indexes are exempt, which are those that an away stick is recorded with too, or that are on a stick at hand as well. The only copy of an index stays at hand like any other file. A file doesn't wait for a stick that already has it, so with *Leave things in place* it's left there if its stick at hand can't keep it.
- Otherwise, what an away stick holds stays there as with *Leave things in place*, even in a repack.
- New material goes to a stick at hand with room, unless waiting cuts fewer folders, the library's own aside.

**A check** takes a listing of the library's folder on the stick, and replaces that stick's record. It's refused if any line can't be used. An empty file says that the folder is empty.

- The copies' dates are ignored. A recorded file of the recorded size keeps its record, even an outdated one.
- Any other file whose path is recorded there, or is a file's in the library, is a copy. It's current only if it has the library's size.
- The rest are **strangers**: other people's files. A stranger stays one, even if the library gains its path, until a check no longer finds it or the stick is wiped. Those that were found under the example go when your own listing replaces it.
- **A check can't see a change that keeps the size, and it takes a colleague's file at a library path for a copy,** which a list may then delete or overwrite.

Strangers and their folders count against the capacity, in the stick's blocks. A folder that has both strangers and copies is counted for each. If strangers fill the stick, it's given nothing, not even an empty file. A stick refuses a file that would clash with a stranger: the same path, a file against a folder, or, except with *Exact sizes*, a path that differs only by case. A stranger's folder doesn't clash with a library folder that differs only by case, but the stick keeps the stranger's spelling, so the next check takes the copies in that folder for strangers. No list or script deletes or overwrites a stranger. *Exact sizes* can plan `notas.txt` beside a stranger `Notas.txt`, so a script stops before it changes anything if the real stick takes those for one file. By hand, you'd have to notice that yourself.

## A note on each stick

*Leave a note on each stick* is above the lists. It starts off, in a project from before too. It follows Undo, is saved and backed up, and stays when your own listing replaces the example.

While it's on, each stick that's given a file gets a note at the top of the library's folder. That's UTF-8 text with no byte-order mark, whose lines end with CR LF:

    This is A
    Go: A
    Py: A, B, left out
    Py/Basics: A
    Py/Web: B, left out

There's a line for each folder at the top of the library, and each directly inside one, that has a chosen file. They're in the outline's order. A line names the sticks that the plan gives any of the folder's files, in the sticks' order, and ends with `left out` if any of them is.

- **Its name** is WHERE.txt. If the library or the stick's strangers have a file or a folder of that name at the top, in any case, it's the first of WHERE-2.txt, WHERE-3.txt and so on that's free. That file is left alone, and skipping it doesn't free its name.
- **It's in the stick's lists,** and not in the outline. It's to be copied when it's new or its text has changed, and deleted once the box is off, the stick is given nothing or the note has another name. The scripts do both (the Linux one with `base64`), and *Download the note* gives the same bytes. An away stick's note waits with its lists.
- **Marking** the stick as copied records the note with its text. Renaming a stick changes the notes that name it, even on a stick that's been marked.
- **A check** treats a recorded note like a recorded copy. It also takes a file with the planned note's name and size for that note, so it can't see a change that keeps the size. If no note was recorded, a file of that name and another size may be someone's own, so it's a stranger. A script replaces a file of the note's name that no check has found, as it does at a library path.
- **It counts against the capacity,** in the stick's blocks. No stick goes without its note or is overfilled for it, so a file may move or be left out. If the notes fit beside the plan, ticking the box moves nothing. If one doesn't, the page plans again from what's recorded, with room for the longest note set aside on each stick that's given anything, and again with a little more if the notes outgrow that. This room counts as used, and as part of what a left-out file needs, though it can be more than the note takes in the end.
- Once a stick is marked, or recorded by a clean check, that room stays set aside from month to month, even if the notes get shorter. Unticking the box gives it back, and plans again if there was any. Otherwise the box or a stick's new name leaves the plan as it is, unless a note then wouldn't fit. Until room that was newly set aside has been marked, or kept with its plan through a loan or a return, it follows the notes' length, so a new name can change the plan for full sticks.

## Other things you'd notice

- Files and folders are rounded up to the block size that Windows usually gives a stick of that format, with that size on its label. With no label the capacity picks the block size, which can undercount, and the form says so. On NTFS each file and folder, the library's own too, counts for 1 KiB more. That's an estimate, and it leaves out the file system's other tables, so give the free space as the capacity. *Exact sizes* turns it off, and refuses nothing.
- A capacity with no unit is in gigabytes if it's under 1,000, and otherwise in bytes. `7.450` could be either, and is refused. A label is read in the same way, and is refused if it's under the capacity.
- FAT32 takes no file of 4 GiB or more, and nothing from under a folder whose table of names is over 2 MiB, which may be the library's own. The table is estimated at 64 bytes, and for each name 96 more, plus 32 for each full 13 bytes of its length. That counts every listed name in the folder, so skipping some doesn't help.
- No stick takes a file or folder whose name has one of `" * : < > ? |`, ends in a dot or a space, or has CON, PRN, AUX, NUL, COM1 to COM9 or LPT1 to LPT9, in any case, as its part before the first dot. Nor does it take the second of two chosen names that differ only by case.
- *Left out* suggests skipping or cutting a folder only when something is left out for lack of room. It suggests renaming for a name that a stick can't store, another format for FAT32's limits, and moving strangers off for a clash or a stick that they fill. A clash is named whenever it's on a stick whose size and format would do, even if another stick only lacks room. A file that's held back by both a name and such a limit is blamed on the name, since another format wouldn't help. A crowded folder is blamed before a file's size. With several reasons, it gives the advice for each, and with no sticks, it only suggests adding one.
- A file has changed if its size has, or if both listings give it a date and those are written differently. Any new date is a change, even one that only daylight saving time has shifted. A copy that was recorded without a date takes the next one that it's listed with. Going from `find` to `dir` recopies everything. A renamed file is deleted and copied again.
- Marks go by path, so a rename loses them, and the page doesn't guess the new name. The preview names each mark that would be lost under the new listing, even one that's lost already. They're then shown above the tabs, each until its path returns or you forget it, which Undo takes back. The example's marks go silently when your own listing replaces it.
- Absolute paths lose the folder that they all share. In a listing from `find`, `C:` is just a folder.
- With *Leave things in place*, a file moves only if its stick overflows, a mark calls for it, or that makes room for something that would be left out. One that two sticks are recorded with moves only if neither can keep it, and an away stick can't keep an outdated copy of a file that belongs at hand.
- Room is made in that way for at most twelve new files or whole folders. A thirteenth is left out for lack of room, and turns up in the lists once you've pressed *Mark all as copied* with nothing waiting, or the page plans again.
- Unless it carries more bytes, a repack never cuts more folders than *Leave things in place* would, nor copies more for the same number of cuts. If the planner's would, the page shows that plan instead. Cuts are counted as the page shows them, without the library's own folder, and copying includes notes, both with what's waiting and without. A repack that's under way isn't judged again, unless you leave it and choose it anew.
- When the library overflows the sticks anyway, a plan may give up as much as half a percent of their room to save cuts or copying.
- A browser may save a second note under another name, such as `WHERE (1).txt`, so check its name when you copy it by hand.
- Colors repeat after ten sticks, so the eleventh has the first one's.
- Where the cuts come out the same, the free space is spread among the sticks, so that folders have room to grow.
- The page knows what's on a stick only from marking it as copied, and from checking it. A script deletes only the paths in its lists, and the folders that this empties.

## A script's name, and when it asks

A script's name ends in twelve digits of its text's SHA-256, as in `update1-kingston-3f9c2b1d07aa.sh`. So scripts that differ have different names, and the commands under the lists name the ones that the buttons download. **A script can't know that it's old.** One from an earlier month still runs, and says that the stick is up to date, so take the command from the page each time.

A script changes nothing unless the folder that it's run in has all that it's to copy but the note, and a listed file that the stick lacks, if there is one. That file may be a skipped one. So a skipped file that isn't in the library, such as one that you've deleted since or an empty folder from `du -ab`, can stop a script until you make a new listing with the page's command.

A script then asks before changing anything if it has either of these doubts:

- **The files can't show which folder is the library.** They show it when the folder that it's run in has a listed file that the given one lacks. The script looks at the files that it adds or deletes, and at one that's never on this stick. So it asks on a second run too, if the first left the stick with all of those. It always asks if the stick is recorded with every listed path, since a folder that lacks one may be the stick after a run, or the library after you deleted an original. So a file that's being deleted can't show it by itself.
- **It may be the wrong stick,** since the given folder lacks the largest file that this stick alone is keeping unchanged, its note aside. A file is kept alone if no other stick is recorded with it, or is to be given it. Here a stranger counts as recorded. A stick with no such file, such as a new one, can't be told from another.

It gives the doubt, names the stick and both folders, and says which would change. Only `yes`, in lower case, goes on. Anything else, or no input, fails and changes nothing. These checks go by paths, and don't read the files.

## Stet's parts

The page uses the starter's look, tree_view, data_table, code_view, undo, uploads, icons, dialog, tabs, menus, toasts and tooltips. It leaves out panes, because the side panel is a short form that moves under the outline on a phone, and there's nothing to resize. It leaves out diff_view, because the changes are lists of files to sort and search, and zoomable, because the outline already reaches what's too small for the map. The lost marks are a plain list in a warning, and not a data_table, since each is one phrase and a button.
