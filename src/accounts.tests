import json
import server/scenarios { Reply, anonymous }
import ./main

with scenarios

const office_code = "ipe-amarelo-2027-sp"
const good_password = "a long password"

fn with_join_code(code: Str, scene: fn()) {
  scenarios.run(main.main, settings: ["JOIN_CODE={code}"], scene)
}

fn try_join(name: Str, code: Str?, password: Str = good_password) -> Reply {
  var body = json.object().put("name", name).put("password", password)
  if code is some(text) { body = body.put("code", text) }
  anonymous().post("/join", body.finish())
}

fn try_login(name: Str) -> Reply {
  anonymous()
    .post("/login", json.object().put("name", name).put("password", good_password).finish())
}

fn is_kept_out(reply: Reply) -> Bool {
  reply.status() == 403 and reply.text_at("error") == "bad_join_code"
}

test "while a join code is set, joining takes that very code" {
  with_join_code(office_code, () => {
    expect is_kept_out(try_join("lia", none))
    for code in ["IPE-AMARELO-2027-SP", "ipe-amarelo-2027-s", "ipe-amarelo-2027-spx"] {
      expect is_kept_out(try_join("lia", code))
    }

    expect try_login("lia").status() == 401
    joined = try_join("lia", office_code)
    expect joined.status() == 200 and not joined.text_at("token").is_empty()
  })
}
