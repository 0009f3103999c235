import json
import server/scenarios { Reply, anonymous, stored_rows }
import ./main

with scenarios

const office_code = "ipe-amarelo-2027-sp"
const good_password = "a long password"

fn with_join_code(code: Str, scene: fn()) {
  scenarios.run(main.main, settings: ["JOIN_CODE={code}"], scene)
}

fn try_join(name: Str, code: Str?, password: Str = good_password) -> Reply {
  var body = json.object().put("name", name).put("password", password)
  if code is some(text) { body = body.put("code", text) }
  anonymous().post("/join", body.finish())
}

fn try_login(name: Str) -> Reply {
  anonymous()
    .post("/login", json.object().put("name", name).put("password", good_password).finish())
}

fn is_kept_out(reply: Reply) -> Bool {
  reply.status() == 403 and reply.text_at("error") == "bad_join_code"
}

test "while a join code is set, joining takes that very code" {
  with_join_code(office_code, () => {
    expect is_kept_out(try_join("lia", none))
    for code in ["IPE-AMARELO-2027-SP", "ipe-amarelo-2027-s", "ipe-amarelo-2027-spx"] {
      expect is_kept_out(try_join("lia", code))
    }

    expect try_login("lia").status() == 401
    joined = try_join("lia", office_code)
    expect joined.status() == 200 and not joined.text_at("token").is_empty()
  })
}

type Cut = Int where 1 <= it <= 18
type Odd = null | number | yes | list | object

// What a stranger might send in place of the code.
type Guess =
  | nothing
  | text(Text)
  | start(Cut)
  | end(Cut)
  | changed_at(Cut)
  | around(Text, Text)
  | odd(Odd)

// Returns the guess as JSON.
fn Guess.written(self) -> Text? {
  match self {
    :nothing => none
    :text(text) => json.quote(text)
    :start(cut) => json.quote(office_code[..cut])
    :end(cut) => json.quote(office_code[cut..])
    :changed_at(cut) => json.quote("{office_code[..cut]}_{office_code[cut + 1..]}")
    :around(before, after) => json.quote("{before}{office_code}{after}")
    :odd(:null) => "null"
    :odd(:number) => "2027"
    :odd(:yes) => "true"
    :odd(:list) => json.encode([office_code])
    :odd(:object) => json.object().put("code", office_code).finish()
  }
}

type Stranger { name: Text, password: Text?, guess: Guess }
type Strangers = List<Stranger> where it.size <= 8

test "whatever a stranger sends, they get one refusal and nothing is stored" (strangers: Strangers)
    with scenarios {
  set_time_limit(120s)
  with_join_code(office_code, () => {
    expect try_join("lia", office_code).status() == 200
    (rows, refusal) = (stored_rows(), try_join("ana", none))
    expect is_kept_out(refusal)
    for Stranger { name, password, guess } in strangers {
      if guess.written() == json.quote(office_code) { continue }  // They aren't a stranger.
      code = guess.written().map(it => ",\"code\":{it}") else ""
      for asked in [name, "lia", "ana"] {
        login =
          "\"name\":{json.quote(asked)},\"password\":{json.quote(password else good_password)}"
        reply = anonymous().post("/join", "\{{login}{code}}")
        expect reply.status() == 403 and reply.body == refusal.body
      }
    }

    expect stored_rows() == rows
  })
}
