# Notes

## Open questions about the spec

None.

## Rules that must always hold

1. A path that I'm told to type leads to the file that my link reached before the move.
2. No file takes over another file's links until a lead has seen that, and approved it.
3. Nothing moves without a lead's approval, and a move loses no file.
4. When an approved change breaks or misdirects a link, its drawing gets a repair.
5. A repair stays open until the drawing is uploaded, or restored, with a correct link, or until a restore
   brings back a link of that name which belonged to another file, and isn't relinked.
6. Only a project's members can see or change it.
7. While a join code is set, nobody gets an account without it.
8. What a file holds and links to changes only by a new revision.
9. A proposal that a lead decides on is the one that its proposer sent.
10. An earlier revision stays exactly as it was, and its bytes go only when a lead discards that very revision.
11. An old link that comes back in an upload opens the file that it belonged to, or has a repair, unless
    its author says it's relinked or it has just mended a repair.
12. A restore gives back the very bytes and links that I chose.
13. A suggestion never mixes `/` and `\`, and a link that I wrote with only `\` is never given a `/`.
14. A lead can add any account to a project, and remove any member but its last lead, by that person's name.
15. A restored link opens the file that it belonged to in that revision, or has a repair that leads there,
    unless I say it's relinked.
16. A held drawing's link belongs to the first file that it would have opened, even if that's the drawing itself.

## Other rules that a user would notice

- A join code is checked before anything else in the body, so one that can't be read, or whose `code`
  isn't text, gets `bad_join_code` too. Spaces and the encoding of accents have to match.
- Names are compared without regard to case or to how an accent is encoded, but "terreo" isn't
  "térreo". A file keeps the spelling that it was given. Links' own names are compared exactly.
- A file's path uses `/`, and has none of `< > : " | ? * \`, and no name that ends in a dot or a space.
  "." stands for the project's top, as a search folder or as a folder's destination.
- A link may use `/` or `\`. One that's absolute, or that climbs out of the project, can only be
  found through a search folder.
- Links aren't read as Windows reads them in every case. `C:terreo.dwg` and `terreo.dwg.` are taken as
  those very names, which no file can have, so they reach nothing.
- Only a link's file name is looked for in the search folders, without its folders. The first search
  folder that has a file of that name wins.
- A link that reaches nothing may be uploaded. Unless it has a repair, it belongs to no file, so the one
  that later satisfies it isn't held.
- A link that still reaches its file after a move needs no repair, even if that's now by a search
  folder.
- While its repair is open, a link belongs to its original file, which is the one that it reached before
  it first went wrong. So a later move suggests a path to that file, and an upload that takes the broken
  link's place is a capture.
- A bare link isn't given its target's name alone if that would open a namesake, beside the drawing or
  in an earlier search folder. Rule 1 comes first, so it gets the relative path, with `/`.
- A suggested name isn't reserved. If a namesake gets in its way before the author uploads it, the
  repair stays open, and then suggests the relative path.
- A repair stays open if the author drops the link, or restores a revision that doesn't have it, or if a
  later move happens to put the file back. So an author who no longer wants the link has to upload it
  correctly once, and then drop it.
- An approved capture opens repairs that lead back to the old file. To replace a drawing on purpose,
  upload a revision of it.
- A move's steps happen at once. It's refused if a step's `from` has no file, if two steps move one file,
  or if two files, or a file and a folder, would share a path. Folders merge, and an empty one doesn't exist.
- A search folder doesn't follow its folder's move, since the architects' own programs wouldn't. List
  the new search folders in the same move.
- Every move waits for a lead, even a harmless one. A lead's own moves and capturing uploads wait too,
  and they may approve them.
- An approval is stale if the files that would move, the search folders that it would leave, or a listed
  link's name, text, repair, target or outcome have changed. A new author, a new path for a file that
  stays, or a new text for a suggestion doesn't count. So a move's own list of search folders replaces
  one that was approved meanwhile.
- A held file has no place in the project yet, and doesn't reserve its path. A link of its own that leads
  to that path would open the held file, even while another file is there. If one of its links has come
  to open another file than its first, or none, its own preview shows that, and its approval opens a repair.
- A project's held files may have 50,000 links between them. They count toward its own files and links
  only when they're approved, so a full project can hold a file, and then refuses to approve it.
- Any member may upload the next revision of any file, and so becomes its author.
- A file's history has every revision, from the one that it was at when the server began to keep them.
- An uploaded link is an old one only if that drawing once had exactly its name and text, so another
  case or separator makes it new. It belongs to its target in the newest such revision, and a restored
  link to its target in the restored one.
- `relinked` only speaks for the revision that it's sent with. It may repeat a name, or name a link that
  needed no repair, and null is the same as leaving it out.
- A restore is refused for a stale `replaces`, then for its `revision`, and then for `relinked`. An author
  who tries to discard gets `not_lead` whichever revision they name.
- A restored revision shares its bytes with the one that it came from, so their room is freed once both
  are discarded. The same bytes, uploaded twice, count twice.
- Any lead may add any account to their project, without that person's consent.
- An account's name may look like an email address, but nothing checks that the address is its owner's.
- A removed member's files, repairs and waiting proposals stay in the project. A repeat of one of their
  earlier `Idempotency-Key`s, in any project, gets `already_done` in place of the first reply.
- Files, projects and accounts can't be deleted. So an author can use up a project's 10,000 files for good.
- A member may create 1,000 projects, and make 100,000 proposals in each project that they're in. A
  project may have 100,000 open repairs, and 1,000 proposals waiting.
