// The first half of an upload, which is the file's bytes. The request that gives its path and its
// links comes second, so that if that's refused, a large drawing needn't be sent again.
import error
import json { Json }
import server/attachments
import server/http { Created, Reply, Request, SignedIn }
import server/jobs
import server/rules
import server/saved_state { Tx }
import server/verbs { Verbs }
import ./access { Member }
import ./state { Content, database, max_file_bytes, RowKey, State }

const lifetime = 24h

pub fn add_routes(edit router: http.Router<Text>) {
  router.with(http.Options { max_body: max_file_bytes, stream_body: true }, group => {
    group.write_stream("POST /projects/:project/contents", receive)
  })

  router.background(() => {
    jobs.when_due(database, state => state.contents.times(it => it.expires), expire)
  })
}

fn expire(edit state: State, edit tx: Tx, key: RowKey) {
  // The clock may have been set back since this came due.
  if state.contents.get(key) is some(content) and content.expires <= tx.now {
    state.contents.remove(key)
  }
}

data ContentView is Json { id: Text, size: Int, sha256: Text, expires: Moment }

fn receive(caller: SignedIn<Text>, edit out: http.Stream, project: Str, request: Request) {
  attachments.receive(
    request,
    rules.caller(caller),
    database.upload_folder(),
    max_file_bytes,
    edit out,
    database,
    (state, tx) => access.member(state, tx.user_id, project).project,  // whose quota it uses
    (state, tx, bytes) => {
      member = access.member(state, tx.user_id, project)
      (id, expires) = (tx.new_id(), tx.now + lifetime)
      state.contents.insert(member.key(id), Content { bytes, expires })
      Created(ContentView { id, size: bytes.blob.size, sha256: bytes.sha256, expires }).respond()
    },
  )
}

// Removes bytes that were received, and returns them for a file to hold.
pub fn claim_bytes(edit state: State, member: Member, id: Str) -> attachments.File {
  content = state.contents.get(member.key(id)) else fail error.with_field(
    error.not_found("these bytes were never sent, or are used or expired"),
    "content",
  )
  state.contents.remove(member.key(id))
  content.bytes
}
