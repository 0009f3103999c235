import json
import server/scenarios {
  Reply, TestClient, anonymous, as_user, checkpoint, count_writes_containing, run_command,
  send_sigterm, start, start_command, stored_rows, wait_for,
}
import ./main

with scenarios

const office_code = "ipe-amarelo-2027-sp"
const good_password = "a long password"

fn with_join_code(code: Str, scene: fn()) {
  scenarios.run(main.main, settings: ["JOIN_CODE={code}"], scene)
}

fn try_join(name: Str, code: Str?, password: Str = good_password) -> Reply {
  var body = json.object().put("name", name).put("password", password)
  if code is some(text) { body = body.put("code", text) }
  anonymous().post("/join", body.finish())
}

fn try_login(name: Str) -> Reply {
  anonymous()
    .post("/login", json.object().put("name", name).put("password", good_password).finish())
}

fn is_kept_out(reply: Reply) -> Bool {
  reply.status() == 403 and reply.text_at("error") == "bad_join_code"
}

test "while a join code is set, joining takes that very code" {
  with_join_code(office_code, () => {
    expect is_kept_out(try_join("lia", none))
    for code in ["IPE-AMARELO-2027-SP", "ipe-amarelo-2027-s", "ipe-amarelo-2027-spx"] {
      expect is_kept_out(try_join("lia", code))
    }

    expect try_login("lia").status() == 401
    joined = try_join("lia", office_code)
    expect joined.status() == 200 and not joined.text_at("token").is_empty()
  })
}

test "a wrong code hides whether the name is taken, or the password will do" {
  with_join_code(office_code, () => {
    expect try_join("lia", office_code).status() == 200
    refusals = [try_join("lia", "no"), try_join("ana", "no"), try_join("ana", "no", "x")]
    expect refusals.all(reply => is_kept_out(reply) and reply.body == refusals[0].body)

    taken = try_join("lia", office_code)
    expect taken.status() == 409 and taken.text_at("error") == "taken"
    expect try_join("ana", office_code).status() == 200
    weak = try_join("beto", office_code, "x")
    expect weak.status() == 400 and weak.text_at("error") == "bad_password"
  })
}

test "the code has to be the body's own, and a body that can't be read has none" {
  with_join_code(office_code, () => {
    login = "name=lia&password=a+long+password"
    expect is_kept_out(anonymous().post("/join?code={office_code}", login, :form))
    for body in ["", "\{}", "[]", "nonsense"] {
      expect is_kept_out(anonymous().post("/join", body))
    }

    for end in ["", " ", "\n", "\u{0}"] {
      expect is_kept_out(try_join("lia", end))
      if not end.is_empty() { expect is_kept_out(try_join("lia", "{office_code}{end}")) }
    }

    expect anonymous().post("/join", "{login}&code={office_code}", :form).status() == 200
  })
}

// Runs the server on the scene's disk with these variables, which unlike `start`'s don't last.
fn while_serving(variables: Str, steps: fn()) {
  server = start_command("PORT={scenarios.port} DATA=data {variables}")
  wait_for(30s, () => anonymous().get("/healthz").end is :status(200))
  steps()
  server.signal(:term)
  expect server.wait_for_exit(1m) == 0
}

test "changing the code, or setting none, leaves accounts and their tokens working" {
  scenarios.run(main.main, autostart: false, () => {
    new_code = "jatoba-do-cerrado-28"
    var clients = List<TestClient>()
    while_serving("", () => clients.push(as_user("rui").with_login(try_join("rui", none))))
    while_serving("JOIN_CODE={office_code}", () => {
      clients.push(as_user("lia").with_login(try_join("lia", office_code)))
    })

    while_serving("JOIN_CODE={new_code}", () => {
      for client in clients {
        expect client.get("/projects").status() == 200
        expect try_login(client.name).status() == 200
      }

      expect is_kept_out(try_join("beto", office_code))
      expect try_join("beto", new_code).status() == 200
    })

    while_serving("", () => expect try_join("zeca", none).status() == 200)
  })
}

test "with no code set, any that's sent is ignored" {
  scenarios.run(main.main, () => {
    for i, code in [`"anything"`, `""`, `"\u0000"`, "2027", "null", "[]"] {
      body = "\{\"name\":\"lia{i}\",\"password\":\"{good_password}\",\"code\":{code}}"
      expect anonymous().post("/join", body).status() == 200
    }
  })
}

test "the server doesn't start with a code of under 16 characters, and doesn't show it" {
  scenarios.run(main.main, autostart: false, () => {
    for code in ["", "ipe-amarelo-202", "ipê-amarelo-202"] {
      run = run_command("PORT={scenarios.port} DATA=data JOIN_CODE={code}")
      expect run.exit_code == 2
      expect run.stderr.contains("JOIN_CODE: must have at least 16 characters")
      expect not (run.stdout + run.stderr).contains("amarelo")
    }

    for code in ["ipe-amarelo-2027", "ipê-amarelo-2027"] {
      while_serving("JOIN_CODE={code}", () => expect try_join(code[..4], code).status() == 200)
    }
  })
}

test "the code is in no reply, no log and no file" {
  scenarios.run(main.main, autostart: false, () => {
    since = checkpoint()
    start(["JOIN_CODE={office_code}"])
    replies = [
      try_join("lia", none),
      try_join("lia", "{office_code}x"),
      try_join("lia", office_code),
      try_join("lia", office_code),
      try_join("", office_code),
      try_join("ana", office_code, "x"),
      try_login("lia"),
    ]

    send_sigterm()
    expect not replies.any(reply => reply.contains(office_code))
    expect since.places_reached(office_code).is_empty()
    expect not since.output().contains(office_code)
    expect count_writes_containing(office_code) == 0
  })
}

type Cut = Int where 1 <= it <= 18
type Odd = null | number | yes | list | object

// What a stranger might send in place of the code.
type Guess =
  | nothing
  | text(Text)
  | start(Cut)
  | end(Cut)
  | changed_at(Cut)
  | around(Text, Text)
  | odd(Odd)

// Returns the guess as JSON.
fn Guess.written(self) -> Text? {
  match self {
    :nothing => none
    :text(text) => json.quote(text)
    :start(cut) => json.quote(office_code[..cut])
    :end(cut) => json.quote(office_code[cut..])
    :changed_at(cut) => json.quote("{office_code[..cut]}_{office_code[cut + 1..]}")
    :around(before, after) => json.quote("{before}{office_code}{after}")
    :odd(:null) => "null"
    :odd(:number) => "2027"
    :odd(:yes) => "true"
    :odd(:list) => json.encode([office_code])
    :odd(:object) => json.object().put("code", office_code).finish()
  }
}

type Stranger { name: Text, password: Text?, guess: Guess }
type Strangers = List<Stranger> where it.size <= 8

test "whatever a stranger sends, they get one refusal and nothing is stored" (strangers: Strangers)
    with scenarios {
  set_time_limit(120s)
  with_join_code(office_code, () => {
    expect try_join("lia", office_code).status() == 200
    (rows, refusal) = (stored_rows(), try_join("ana", none))
    expect is_kept_out(refusal)
    for Stranger { name, password, guess } in strangers {
      if guess.written() == json.quote(office_code) { continue }  // They aren't a stranger.
      code = guess.written().map(it => ",\"code\":{it}") else ""
      for asked in [name, "lia", "ana"] {
        login =
          "\"name\":{json.quote(asked)},\"password\":{json.quote(password else good_password)}"
        reply = anonymous().post("/join", "\{{login}{code}}")
        expect reply.status() == 403 and reply.body == refusal.body
      }
    }

    expect stored_rows() == rows
  })
}

test "a password that's too short or too long is told the limit" {
  scenarios.run(main.main, () => {
    (password, message, count) = each(
      ("x", "The password is too short. It needs at least 8 characters.", "8"),
      ("x".repeat(5_000), "The password is too long. It can be at most 4096 bytes.", "4096"),
    )

    reply = try_join("lia", none, password)
    expect reply.status() == 400
    expect reply.body
      == json.object()
        .put("error", "bad_password")
        .put("message", message)
        .put("count", count)
        .finish()
  })
}

test "a missing name is refused in words" {
  scenarios.run(main.main, () => {
    reply = anonymous().post(each("/join", "/login"), `{"password":"a long password"}`)
    expect reply.status() == 400
    expect reply.body
      == `{"error":"bad_name","message":"The name is missing or isn't valid.","field":"name"}`
  })
}
