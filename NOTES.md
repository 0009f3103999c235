# Notes

## Open questions about the spec

1. **Does a harmless move need approval?** The spec says both that leads approve moves, and that a
   move which captures links is held. Every move waits for a lead here, which satisfies both.
2. **What is looked for in a search folder?** Only the link's file name, without its folders. The
   first search folder that has a file of that name wins.
3. **What does a link mean while its repair is open?** The file that it reached before it first
   went wrong, whatever it reaches now. So a later move suggests a path to that file, and an upload
   that takes the broken link's place is a capture.
4. **Can a repair end without a correct link?** No, as the spec is written. It stays open if the
   author drops the link, or if a later move happens to put the file back. So an author who no
   longer wants the link has to upload it correctly once, and then drop it.
5. **Can a capture be meant?** An approved capture opens repairs that lead back to the old file. To
   replace a drawing on purpose, upload a revision of it.

## Rules that must always hold

1. A path that I'm told to type leads to the file that my link reached before the move.
2. No file takes over another file's links until a lead has seen that, and approved it.
3. Nothing moves without a lead's approval, and a move loses no file.
4. When an approved change breaks or misdirects a link, its drawing gets a repair.
5. A repair stays open until the drawing is uploaded with a correct link.
6. Only a project's members can see or change it.
