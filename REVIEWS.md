# Reviews

Bugs 1 to 4 below have since been fixed, and so have the owner's cases 2 and 13.

## 2027-01-08, of 263a6c9

Two bugs were found. No suggestion opened a wrong file when it was given, no data was lost, and
nothing panicked.

### What was tried, on the built server

- 900 random projects of 120 steps, against a separate model. They mixed uploads, held files, moves,
  search folders, revisions, restores and `relinked`, with namesakes, both separators, bare and
  absolute links, and either encoding of accents. Every preview, repair list, suggestion and download
  agreed, across 23 kills and restarts.
- Odd names for accounts, files and links. Empty, chunked and cut-off uploads. Odd cursors and numbers.
- A stranger, a removed member, another project's ids, wrong join codes and repeated `Idempotency-Key`s.
- Eight callers at once adding one path, revising one file and approving one move. Discarding bytes
  during their download, and while a restored revision shares them.
- 10,000 files, nearly all of one name, with 50,000 links, in the costliest names. No request took 5 s.

### Bug 1: someone who signs up with an email address can't be added to a project, or removed from one

Input: `POST /join` with `{"name":"bia@obra.com.br","password":"a long password"}`. It gets 200 and a
token, and she can log in. `lia` joins too.

1. Bia creates a project, and makes Lia a lead. Lia sends `DELETE /members/bia@obra.com.br`, or
   `PUT /members/bia@obra.com.br` with `{"role":"author"}`.
2. Lia creates a project, and sends `PUT /members/bia@obra.com.br` with `{"role":"author"}`.

Right answer: in 1, Bia is removed (204) or becomes an author (200), since README.md says that a lead
adds or removes a lead or an author. In 2, she's added (200), since NOTES.md says "Any lead may add any
account to their project".

What it did: each got 404 `not_found`, with `@` or `%40`, though the first project lists her by that very
name. So her access can't be ended, and she can't leave. After the failed removal and a restart, she
downloaded Lia's file, replaced it, discarded its earlier bytes and removed Lia. `ana@obra` gets the
404s too. `@rui`, `a.b`, `João` and `ana maria` can be added.

### Bug 2 (minor): a held drawing's link to itself gets a repair to a file that it never opened

Input, in a project with no search folders:

1. Upload lib/selo.dwg, and approve a move that sets the search folders to `["lib"]`.
2. Upload f/1.dwg with the link `selo.dwg`. Approve a move that sets them to `[]`, which opens a repair.
3. Upload f/selo.dwg with the link `C:\obra\selo.dwg`, which reaches nothing. It's held (202).
4. Approve a move that sets them to `["f","lib"]`. Preview the held file, and approve it.

Right answer: only f/1.dwg's link is listed, and only it has a repair. NOTES.md says that a held file's
link "belongs to the first file that it would have opened since it was sent". That's f/selo.dwg itself,
since f is searched first, and the link still opens it.

What it did: it also listed the held file's link as `misdirected`, with the target lib/selo.dwg and the
suggestion `..\lib\selo.dwg`. The approval opened that repair.

### For the owner to decide

Each of these was seen, and follows README.md and NOTES.md, but could hurt someone.

1. **An old link can open the wrong floor with no warning.** The search folder lib has a terreo.dwg, and
   base/terreo.dwg moves to arq. After the sheet is mended, upload its old `../base/terreo.dwg` in a copy
   at folhas/02.dwg, or as `..\base\terreo.dwg` in the same sheet. It opens lib/terreo.dwg, with no repair.
2. **So can a restore.** A link is `a.dwg` in revision 1 and `b.dwg` in revision 2. One move sends a.dwg to
   old.dwg, and b.dwg to a.dwg. Restoring revision 1 closes the repair, though it opens another file than it did.
3. **A suggested name can be taken without a lead.** A repair suggests `piso.dwg`, and a new piso.dwg beside
   the sheet gets 201. The author's upload of the suggestion then opens that file. The repair does stay open.
4. **A preview's suggestion can backfire if it's uploaded before the approval.** A move sends base to antigo,
   and novo to base, so `../novo/terreo.dwg` is told `../base/terreo.dwg`. If that's uploaded first, the
   approval opens a repair that leads to the retired floor, `../antigo/terreo.dwg`.
5. **A repair can be stranded.** If the author mends a link but renames it, or drops it, the repair stays
   open. Once that author is removed, it's in nobody's `mine=true` list.
6. **A move's preview leaves out held files.** The links of theirs that it breaks show only in their own
   previews, and a held file stays behind when its folder moves.
7. **An approval can undo newer search folders.** Preview a move to `["a"]`, approve another to `["b"]`, and
   then approve the first with its old digest. If no link is affected, it isn't stale, and b is dropped.
8. **A link that only the architect's program can follow isn't protected.** `C:terreo.dwg`, `terreo.dwg.`, and
   `x/y.dwg` for a search folder's x/y.dwg reach nothing here, so moving their files previews as harmless.
9. **Limits that were settled earlier still apply.** 2,000 wrong join codes took 0.2 s. Files can't be deleted
   from a full project. About 720 restores of the longest links filled a 512 MB server in 11 s, and it
   restarted well.

### What README.md calls proved

In a scratch copy, `stet prove` passed with these three slips in place. The program has none of them, and
README.md now says that these jobs are only tested.

- A restore keeps the current bytes, and isn't recorded as a restore (rule 12).
- Approving a move marks it approved, and moves nothing (rule 3).
- Previews, repair lists and a file's page give a wrong path beside a linked file's id (rule 1).

## 2027-01-08, a second review, of 21381c5

Two more bugs were found, both minor. The code hasn't changed since the review above, so its two are
still open. Nothing panicked, and no download gave wrong bytes.

### What was tried, on the built server

- Data written by three earlier builds (1dd2c47, 2168295 and e6a7479), with tokens, open repairs, unused
  bytes, held files and a move that had been previewed.
- A drawing's stored bytes cut short, altered, swapped or missing: each download failed openly. The store's
  own files damaged or missing, the data folder reached through a link, and two servers on one folder.
- A file of exactly 2 GiB, through a restore, a discard and a kill, and one of a byte more. Downloads resumed
  across a new revision, and their file names. Compressed, partial and form uploads. A removal during an upload.
- The limits of 100,000 repairs, 1,000 waiting moves of 200 long steps, 500 members and 1,000 projects, with
  every page of the lists. A whole project uploaded with the same names in each of its folders.
- Kills during and after an approval that opens 50,000 repairs, and then its repeat. 32 such previews at once.
  Two leads removing each other, and an approval racing a rejection.

Not tried: the expiry of unused bytes after a day, a full disk, and the 100 GiB and 100,000-upload limits.

### Bug 3 (minor): after an upgrade from the first version, a held drawing can open the wrong floor with no repair

Input, on the build of 1dd2c47:

1. Approve a move that sets the search folders to `["lib"]`. Upload lib/selo.dwg, and f/1.dwg with the
   link `selo.dwg`.
2. Upload f/selo.dwg with the link `floor`, `../base/terreo.dwg`, which reaches nothing yet. It's held (202).
3. Upload base/terreo.dwg and novo/terreo.dwg.

Then start today's build on that data. Approve a move of base to antigo, and novo to base. Preview the held
file, and approve it.

Right answer: `floor` is listed as `misdirected`, and gets a repair that suggests `../antigo/terreo.dwg`.
NOTES.md says that a held file's link "belongs to the first file that it would have opened since it was
sent", and it would have opened that floor even after the upgrade. That's the answer when steps 1 to 3 are
run on 2168295, e6a7479 or today's build.

What it did: the preview left `floor` out, and it got no repair. It now opens the floor that came from novo.
This only matters to an office that ran the first version, and has a file that's been held since then.

### Bug 4 (minor): uploading a large project takes minutes if its folders use the same file names

Input: 1,000 houses, each with ten one-byte files, uploaded by eight clients. casas/N/base has planta.dwg,
eixos.dwg, forro.dwg, piso.dwg and selo.dwg. Then casas/N/folhas gets 01.dwg to 05.dwg, and each of those
links to its own house's five, as in `../base/planta.dwg`. There are no search folders.

Right answer: about as long as the same project takes with the house's number in each name, as in
planta-7.dwg. No link leaves its house, and the project is within README.md's limits. That took 7 s, 11 s
and 47 s in three runs on a noisy machine, with 12 to 24 s of the server's CPU time.

What it did: it took 148 s and 215 s, with 104 s and 145 s of CPU time. Each 250 houses cost more than the
last: 6, 17, 27 and 98 s in the first run. With one client it took 241 s, against 40 s. Every upload succeeded.

### More for the owner to decide

Each of these was seen, and breaks no rule in README.md or NOTES.md, but could hurt someone.

10. **Uploading a sheet before its floor can make the wrong floor the right one.** The search folder is lib,
    and f/1.dwg has the link `../base/t.dwg`, which reaches nothing yet. An unrelated lib/t.dwg gets 201, and
    takes the link. The real base/t.dwg is then held, and approving it opens a repair that suggests `../lib/t.dwg`.
11. **A capture that's meant can't be accepted.** A sheet's `./terreo.dwg` opens the library's, until a lead
    approves its own terreo.dwg beside it. `relinked` doesn't close that repair. The author has to publish a
    revision with the wrong floor, and then another with the right link, named in `relinked`.
12. **A link that's added to a local copy before a move isn't checked.** An author adds `../base/e.dwg`
    to their copy. Meanwhile base moves to antigo, and novo to base. They mend all that's on their repair
    list, and upload. `open_repairs` is empty, and the new link opens the e.dwg that came from novo.
13. **A restored link can be told to leave its own file.** A link is `a.dwg` in revision 1, and `b.dwg` in
    revision 2. Renaming b.dwg to c.dwg opens a repair. Once revision 1 is restored, the link opens a.dwg as it
    always did, but the repair stays open and suggests `c.dwg`.
14. **A list of files can miss some without warning.** With two files each in base and folhas, read
    `GET /files?limit=2`, and then move folhas to arq. The next page is empty and is the last, so a script that
    copies the project would leave out both sheets.
15. **Rejecting a held file ends access to its bytes at once.** Its download gets 404, and README.md
    doesn't warn of that. If another file has taken its path, even its preview gets 409, which invites a rejection.
16. **Someone who has left the office can't be shut out.** After her removal and a new `JOIN_CODE`, Ana logged
    in, made a project and stored a file. She added Lia to it as an author, and Lia couldn't leave (403).
    There's also no route to change a password, so one that has leaked works for good.
17. **Names that look the same can be different.** `lia` and the same name with a Cyrillic `і` are two accounts.
    t.dwg and the same name with a zero-width or no-break space are two files. aux/t.dwg and CON.dwg,
    whose names Windows reserves, are accepted too.
18. **README.md says nothing of backups.** When a killed server's journal was cut in half, as a broken copy
    might be, it started with 97 of its 200 files, and its log spoke only of 19 torn bytes. With the store's
    files all gone, it started empty, and logged a warning that suggests `DATA_THERE=1`. It refused to start
    with the other damage that was tried.
