# Notes

## Open questions about the spec

None.

## Rules that must always hold

- **Suggestions.** A path that I'm told to type leads to the file that my link reached before the move.
- **Separators.** A suggestion never mixes `/` and `\`, and a link that I wrote with only `\` is never given a `/`.
- **Captures.** No file takes over another file's links until a lead has seen that, and approved it.
- **Moves.** Nothing moves without a lead's approval, and a move loses no file.
- **Proposals.** A proposal that a lead decides on is the one that its proposer sent.
- **Held links.** A held drawing's link belongs to the first file that it would have opened, even if that's the
  drawing itself.
- **Opening repairs.** When an approved change breaks or misdirects a link, its drawing gets a repair.
- **Closing repairs.** A repair stays open until the drawing is uploaded, or restored, with a correct link, or
  until a restore brings back a link of that name which belonged to another file, and isn't relinked.
- **Old links.** An old link that comes back, in an upload or a restore, opens the file that it belonged to or has
  a repair that leads there, unless I say it's relinked, or I upload it under a name that already has a repair.
- **Revisions.** What a file holds and links to changes only by a new revision.
- **History.** An earlier revision stays exactly as it was, and its bytes go only when a lead discards that very
  revision.
- **Restores.** A restore gives back the very bytes and links that I chose.
- **Members.** Only a project's members can see or change it.
- **Members' names.** A lead can add any account to a project, and remove any member but its last lead, by that
  person's name.
- **The join code.** While a join code is set, nobody gets an account without it.

## Other rules that a user would notice

### Paths and links

- "terreo" isn't "térreo", though case and the encoding of an accent don't matter. A file keeps the spelling that
  it was given. Links' own names are compared exactly, and so is the text that makes a link an old one.
- A file's path uses `/`, and has none of `< > : " | ? * \`, and no name that ends in a dot or a space.
  "." stands for the project's top, as a search folder or as a folder's destination.
- A link may use `/` or `\`. One that's absolute, or that climbs out of the project, can only be found through a
  search folder. `C:terreo.dwg` and `terreo.dwg.` are taken as those very names, which no file can have.
- Only a link's file name is looked for in the search folders, without its folders. The first search
  folder that has a file of that name wins.
- A link that reaches nothing may be uploaded. Unless it has a repair, it belongs to no file, so its `target` is
  null, and the file that later satisfies it isn't held.

### Moves and held files

- A move's steps happen at once. It's refused if a step's `from` has no file, if two steps move one file,
  or if two files, or a file and a folder, would share a path. Folders merge, and an empty one doesn't exist.
- A search folder doesn't follow its folder's move, since the architects' own programs wouldn't. List
  the new search folders in the same move.
- Every move waits for a lead, even a harmless one. A lead's own moves and capturing uploads wait too,
  and they may approve them.
- An approval is stale if the files that would move, the search folders that it would leave, or a listed
  link's name, text, repair, target or outcome have changed. A new author, a new path for a file that
  stays, or a new text for a suggestion doesn't count. So a move's own list of search folders replaces
  one that was approved meanwhile.
- A held file has no place in the project yet, so it doesn't reserve its path or move with its folder. A link of
  its own that leads to that path would open the held file, even while another file is there.
- Harm to a held file's links shows only in its own preview, and they get their repairs when it's approved.
- In data from the first version (1dd2c47), a held link that reached nothing when it was sent belongs to the file
  that it would open at the upgrade, and gets no repair for an earlier one. A target that any earlier version saved
  for a held link stands.

### Repairs

- A link that still reaches its file after a move needs no repair, even if that's now by a search folder.
- A repair leads to the file that its link reached before it first went wrong. So a later move suggests a path to
  that file, and an upload that takes the broken link's place is a capture.
- An approved capture opens repairs that lead back to the old file. To replace a drawing on purpose,
  upload a revision of it.
- A suggested name isn't reserved. If a namesake gets in its way before the author uploads it, the
  repair stays open, and then suggests the relative path.
- A repair stays open if the author drops the link, or restores a revision that doesn't have it, or if a
  later move happens to put the file back. So an author who no longer wants the link has to upload it
  correctly once, and then drop it.

### Revisions

- Any member may upload the next revision of any file, and so becomes its author.
- A file's history starts at the revision that it had when the server began to keep them. Every revision downloads
  under the file's present name.
- `relinked` only speaks for the revision that it's sent with. It may repeat a name, or name a link that
  needed no repair, and null is the same as leaving it out.
- A restore is refused for a stale `replaces`, then for its `revision`, and then for `relinked`. An author
  who tries to discard gets `not_lead` whichever revision they name.
- The same bytes, uploaded twice, count twice toward a project's limits.

### Accounts and projects

- A join code is checked before anything else in the body, so one that can't be read, or whose `code`
  isn't text, gets `bad_join_code` too. Spaces and the encoding of accents have to match.
- Nobody is asked before a lead adds them to a project. An account's name may look like an email address, but
  nothing checks that the address is its owner's.
- A removed member's files, repairs and waiting proposals stay in the project, under their name. A repeat of one of
  their earlier `Idempotency-Key`s, in any project, gets `already_done` in place of the first reply.
- Files, projects and accounts can't be deleted. So an author can use up a project's 10,000 files for good.
- A member may create 1,000 projects, and make 100,000 proposals in each project that they're in. A
  project may have 100,000 open repairs, and 1,000 proposals waiting.
- A project's held files may have 50,000 links between them. They count toward its own files and links
  only when they're approved, so a full project can hold a file, and then refuses to approve it.
