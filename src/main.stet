// A store for architectural drawings that link to each other by relative paths. NOTES.md lists the
// rules that must always hold.

import cores
import error
import json
import settings
import system
import server/auth
import server/config
import server/http
import server/members
import server/saved_state
import ./access
import ./accounts
import ./contents
import ./files
import ./joining { Door }
import ./previews
import ./projects
import ./proposals
import ./repairs
import ./revisions
import ./state { database }
import ./uploads

// No route signs anyone up until that very request has got past the join code.
claim before members.sign_up_by_name(request, _) inside http.run_route {
  Door.check(_, request) returned _
}

fn add_routes(edit router: http.Router<Text>) {
  accounts.add_routes(edit router)
  projects.add_routes(edit router)
  contents.add_routes(edit router)
  files.add_routes(edit router)
  repairs.add_routes(edit router)
  revisions.add_routes(edit router)

  // These work out a plan, and a write does so inside its change, so that nothing can come between
  // the check and the save. slow/run tries these limits on the costliest projects. The longest
  // list of links is 2.3 MB, if all of its JSON is escaped.
  router.with(http.Options { max_body: 4 << 20, cpu: 30s, memory: 1 << 30 }, group => {
    previews.add_routes(edit group)
    uploads.add_routes(edit group)
    proposals.add_routes(edit group)
  })

  router.health("/healthz", () => true)
}

fn sign_in(request: http.SignInRequest) -> auth.SignIn<Text> {
  members.identify_caller(request, database.members())
}

// The library's format, with any values that the failure is about, such as a path. Those are sent,
// but never logged.
fn errors(request: http.Request, failure: error.Error) -> http.Response {
  (sentence, values) = sentence_for(failure) else return http.coded_errors(request, failure)
  var message = copy sentence
  for (name, value) in values { message = message.replace("\{{name}}", value) }
  var body = json.object().put("error", failure.client_code()).put("message", message)
  for (name, value) in values { body = body.put(name, value) }
  http.json(failure.status, body.finish())
}

// Returns a sentence, which may have blanks such as {count}, and the values that go with it.
fn sentence_for(failure: error.Error) -> (Text, List<(Text, Text)>)? {
  // The library has no words for this one, and would send its code.
  if failure.client_code() == "bad_name" and error.field_of(failure) == "name" {
    return ("The name is missing or isn't valid.", [("field", "name")])
  }

  failure.sentence()
}

fn main() {
  system.private_file_modes()  // so that this machine's other users can't read what it saves
  host = settings.host("HOST") else "127.0.0.1"
  port = settings.port("PORT") else 8080
  door = Door.from_settings()
  http_config = http.Config { max_body: 1 << 20, logged_params: ["project", "id"] }

  // Check the settings first, since opening the data may upgrade it, and that can't be undone.
  http_config.validate(host)
  with saved_state.Store = database.open(options: state.options),
      settings.Given = settings.give(door) {
    cores.each(config.core_count(port), _ => {
      http.serve(host, port, http_config, sign_in, errors, add_routes, store: database.upkeep())
    })
  }
}
