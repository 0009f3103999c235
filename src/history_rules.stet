// The terms that the rules on a file's history use.
part of state

// Whether this was the file's current revision, and this change gives it the next one.
fn is_replaced(before: State, after: State, key: RevisionKey) -> Bool {
  before.files.get((key.0, key.1))?.revision == key.2 and is_revised(before, after, (key.0, key.1))
}

// This doesn't call `File.as_revision`, or a slip there would change the rule along with the code.
fn Revision.is_of(self, file: File) -> Bool {
  @author == file.author
    and @uploaded == file.uploaded
    and @restored_from == file.restored_from
    and @bytes == file.bytes
    and @size == file.bytes.blob.size
    and @sha256 == file.bytes.sha256
}
