import json
import tasks
import server/scenarios { anonymous, kill, start }
import ./scenes { Office, open_office, sign_up, with_server }

with scenarios

test "whoever creates a project is its lead" {
  with_server(() => {
    lia = sign_up("lia")
    created = lia.post("/projects", `{"name":"Edifício Ipê"}`)
    expect created.status() == 201 and created.text_at("name") == "Edifício Ipê"
    expect created.json_at("members") == `[{"name":"lia","role":"lead"}]`
    expect lia.post("/projects", `{"name":" "}`).status() == 400
    expect anonymous().post("/projects", `{"name":"Casa"}`).status() == 401
  })
}

test "a lead adds and removes members, and nobody else sees the project" {
  with_server(() => {
    Office { url, lia, ana, .. } = open_office()
    expect ana.get(url).int_at("members.size") == 3
    expect ana.get("/projects").text_at("projects.0.name") == "Ipê"
    expect ana.put("{url}/members/ana", `{"role":"lead"}`).status() == 403
    expect ana.delete("{url}/members/beto").status() == 403
    expect lia.put("{url}/members/nobody", `{"role":"author"}`).status() == 404

    expect lia.delete("{url}/members/ana").status() == 204
    expect ana.get(url).status() == 404
    expect ana.get("/projects").int_at("projects.size") == 0
  })
}

test "when two leads step down at once, one of them has to stay" {
  with_server(() => {
    Office { url, lia, ana, .. } = open_office()
    expect lia.put("{url}/members/ana", `{"role":"lead"}`).status() == 200
    leads = [lia, ana]
    statuses = simulate(only: [], () => tasks.map_index(2, i => {
      leads[i].put("{url}/members/{leads[i].name}", `{"role":"author"}`).status()
    }))

    expect statuses.sorted() == [200, 409]
  })
}

test "a lead demotes and removes a member whose name is an email address" {
  with_server(() => {
    (bia, _, lia) = (sign_up("bia@obra.com.br"), sign_up("bia"), sign_up("lia"))
    url = "/projects/{bia.post("/projects", `{"name":"Ipê"}`).text_at("id")}"
    expect bia.put("{url}/members/lia", `{"role":"lead"}`).status() == 200
    kill()
    start([])

    demoted = lia.put("{url}/members/bia@obra.com.br", `{"role":"author"}`)
    expect demoted.status() == 200
    expect demoted.json_at("members.0") == `{"name":"bia@obra.com.br","role":"author"}`
    expect lia.delete("{url}/members/bia%40obra.com.br").status() == 204
    expect bia.get("{url}/files").status() == 404
  })
}

test "an email address adds the account that has it, in any case, and no other" {
  with_server(() => {
    (_, other, lia) = (sign_up("bia@obra.com.br"), sign_up("bia"), sign_up("lia"))
    url = "/projects/{lia.post("/projects", `{"name":"Ipê"}`).text_at("id")}"
    added = lia.put("{url}/members/BIA@obra.com.br", `{"role":"author"}`)
    expect added.status() == 200 and added.int_at("members.size") == 2
    expect added.text_at("members.1.name") == "bia@obra.com.br" and other.get(url).status() == 404
    expect lia.put("{url}/members/ninguem@obra.com.br", `{"role":"author"}`).status() == 404
  })
}

test "whatever name someone signs up with, a lead adds and removes them by it" {
  with_server(() => {
    Office { url, lia, .. } = open_office()
    for name in ["ana@obra", "a@", "@rui", "é@ü.de", "Joa\u{303}o", "a b+c", `a\b?#%2F`, "..."] {
      login = json.object().put("name", name).put("password", "a long password").finish()
      joined = anonymous().with_login(anonymous().post("/join", login))
      seat = "{url}/members/{name.percent_encode()}"
      expect lia.put(seat, `{"role":"author"}`).status() == 200 and joined.get(url).status() == 200
      expect lia.delete(seat).status() == 204 and joined.get(url).status() == 404
    }

    // No address could name these, so nobody may have them.
    for name in [".", "..", "a/b", "a/b@obra.com.br"] {
      login = json.object().put("name", name).put("password", "a long password").finish()
      expect anonymous().post("/join", login).status() == 400
    }
  })
}
