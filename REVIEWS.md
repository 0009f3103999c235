# Reviews

## 2027-01-08, of 263a6c9

Two bugs were found. No suggestion opened a wrong file when it was given, no data was lost, and
nothing panicked.

### What was tried, on the built server

- 900 random projects of 120 steps, against a separate model. They mixed uploads, held files, moves,
  search folders, revisions, restores and `relinked`, with namesakes, both separators, bare and
  absolute links, and either encoding of accents. Every preview, repair list, suggestion and download
  agreed, across 23 kills and restarts.
- Odd names for accounts, files and links. Empty, chunked and cut-off uploads. Odd cursors and numbers.
- A stranger, a removed member, another project's ids, wrong join codes and repeated `Idempotency-Key`s.
- Eight callers at once adding one path, revising one file and approving one move. Discarding bytes
  during their download, and while a restored revision shares them.
- 10,000 files, nearly all of one name, with 50,000 links, in the costliest names. No request took 5 s.

### Bug 1: someone who signs up with an email address can't be added to a project, or removed from one

Input: `POST /join` with `{"name":"bia@obra.com.br","password":"a long password"}`. It gets 200 and a
token, and she can log in. `lia` joins too.

1. Bia creates a project, and makes Lia a lead. Lia sends `DELETE /members/bia@obra.com.br`, or
   `PUT /members/bia@obra.com.br` with `{"role":"author"}`.
2. Lia creates a project, and sends `PUT /members/bia@obra.com.br` with `{"role":"author"}`.

Right answer: in 1, Bia is removed (204) or becomes an author (200), since README.md says that a lead
adds or removes a lead or an author. In 2, she's added (200), since NOTES.md says "Any lead may add any
account to their project".

What it did: each got 404 `not_found`, with `@` or `%40`, though the first project lists her by that very
name. So her access can't be ended, and she can't leave. After the failed removal and a restart, she
downloaded Lia's file, replaced it, discarded its earlier bytes and removed Lia. `ana@obra` gets the
404s too. `@rui`, `a.b`, `João` and `ana maria` can be added.

### Bug 2 (minor): a held drawing's link to itself gets a repair to a file that it never opened

Input, in a project with no search folders:

1. Upload lib/selo.dwg, and approve a move that sets the search folders to `["lib"]`.
2. Upload f/1.dwg with the link `selo.dwg`. Approve a move that sets them to `[]`, which opens a repair.
3. Upload f/selo.dwg with the link `C:\obra\selo.dwg`, which reaches nothing. It's held (202).
4. Approve a move that sets them to `["f","lib"]`. Preview the held file, and approve it.

Right answer: only f/1.dwg's link is listed, and only it has a repair. NOTES.md says that a held file's
link "belongs to the first file that it would have opened since it was sent". That's f/selo.dwg itself,
since f is searched first, and the link still opens it.

What it did: it also listed the held file's link as `misdirected`, with the target lib/selo.dwg and the
suggestion `..\lib\selo.dwg`. The approval opened that repair.

### For the owner to decide

Each of these was seen, and follows README.md and NOTES.md, but could hurt someone.

1. **An old link can open the wrong floor with no warning.** The search folder lib has a terreo.dwg, and
   base/terreo.dwg moves to arq. After the sheet is mended, upload its old `../base/terreo.dwg` in a copy
   at folhas/02.dwg, or as `..\base\terreo.dwg` in the same sheet. It opens lib/terreo.dwg, with no repair.
2. **So can a restore.** A link is `a.dwg` in revision 1 and `b.dwg` in revision 2. One move sends a.dwg to
   old.dwg, and b.dwg to a.dwg. Restoring revision 1 closes the repair, though it opens another file than it did.
3. **A suggested name can be taken without a lead.** A repair suggests `piso.dwg`, and a new piso.dwg beside
   the sheet gets 201. The author's upload of the suggestion then opens that file. The repair does stay open.
4. **A preview's suggestion can backfire if it's uploaded before the approval.** A move sends base to antigo,
   and novo to base, so `../novo/terreo.dwg` is told `../base/terreo.dwg`. If that's uploaded first, the
   approval opens a repair that leads to the retired floor, `../antigo/terreo.dwg`.
5. **A repair can be stranded.** If the author mends a link but renames it, or drops it, the repair stays
   open. Once that author is removed, it's in nobody's `mine=true` list.
6. **A move's preview leaves out held files.** The links of theirs that it breaks show only in their own
   previews, and a held file stays behind when its folder moves.
7. **An approval can undo newer search folders.** Preview a move to `["a"]`, approve another to `["b"]`, and
   then approve the first with its old digest. If no link is affected, it isn't stale, and b is dropped.
8. **A link that only the architect's program can follow isn't protected.** `C:terreo.dwg`, `terreo.dwg.`, and
   `x/y.dwg` for a search folder's x/y.dwg reach nothing here, so moving their files previews as harmless.
9. **Limits that were settled earlier still apply.** 2,000 wrong join codes took 0.2 s. Files can't be deleted
   from a full project. About 720 restores of the longest links filled a 512 MB server in 11 s, and it
   restarted well.

### What README.md calls proved

In a scratch copy, `stet prove` passed with these three slips in place. The program has none of them, and
README.md now says that these jobs are only tested.

- A restore keeps the current bytes, and isn't recorded as a restore (rule 12).
- Approving a move marks it approved, and moves nothing (rule 3).
- Previews, repair lists and a file's page give a wrong path beside a linked file's id (rule 1).
