// Scenes about the whole server: faults, every route at once, the largest bodies and refusals.
import json
import server/access_test { Customer }
import server/request_search
import server/scenarios { Reply, anonymous }
import ./scenes {
  Office, approval, begin_revision, begin_upload, look_and_approve, make_move, move_body,
  open_office, propose, restore_body, send_content, sign_up, upload, upload_floor, upload_revision,
  with_server,
}

// This runs once for each crash, power loss, full disk and failed sync that could hit the approval.
test "whatever fails, a move and its repairs are saved together or not at all" with scenarios {
  with_server(() => {
    office = open_office()
    Office { url, lia, ana, .. } = office
    (base, _) = upload_floor(office)
    proposal = propose(ana, url, [("base", "arq")])
    (lead, body) = (lia.with_header("idempotency-key", "k"), approval(lia, proposal))
    reply = simulate(() => lead.post("{proposal}/approve", body))

    has_moved = ana.get("{url}/files/{base}").text_at("path") == "arq/terreo.dwg"
    if reply.end is :status(200) { expect has_moved }
    expect ana.get("{url}/repairs").int_at("repairs.size") == if has_moved { 1 } else { 0 }
    expect ana.get(proposal).text_at("status") == if has_moved { "approved" } else { "waiting" }

    expect lead.post("{proposal}/approve", body).status() == 200
    expect ana.get("{url}/repairs").int_at("repairs.size") == 1
  })
}

test "whatever fails, a repair only closes along with the revision that mends it" with scenarios {
  set_time_limit(120s)
  with_server(() => {
    office = open_office()
    Office { url, ana, .. } = office
    (_, sheet) = upload_floor(office)
    make_move(office, [("base", "arq")])
    reply = simulate(() => {
      sent = ana.call_with_bytes("POST", "{url}/contents", "mended")
      if sent.end is not :status(201) { return sent }
      links = `[{"name":"floor","path":"../arq/terreo.dwg"}]`
      ana.put(
        "{url}/files/{sheet}",
        "\{\"replaces\":1,\"content\":{sent.json_at("id")},\"links\":{links}}",
      )
    })

    is_mended = ana.get("{url}/repairs").int_at("repairs.size") == 0
    if reply.end is :status(200) { expect is_mended }
    expect ana.get("{url}/files/{sheet}/content").body
      == if is_mended { "mended" } else { "folhas/01.dwg" }
  })
}

// Makes a project with a lead, an author, and a second lead who will be removed. The next two tests
// find each route by themselves, but need to be shown one working request of the harder ones.
fn set_up_customer(name: Str) -> Customer {
  (lead, author, spare) = (sign_up(name), sign_up("{name}author"), sign_up("{name}spare"))
  project = lead.post("/projects", json.object().put("name", "{name} tower").finish())
  url = "/projects/{project.text_at("id")}"
  expect lead.put("{url}/members/{author.name}", `{"role":"author"}`).status() == 200
  expect lead.put("{url}/members/{spare.name}", `{"role":"lead"}`).status() == 200
  _ = upload(author, url, "{name}/base.dwg")
  links: List<(Text, Text)> = [("base", "../{name}/base.dwg")]
  sheet = upload(author, url, "sheets/{name}.dwg", links).text_at("id")
  expect upload_revision(author, url, sheet, 1, links).status() == 200
  expect author.post("{url}/files/{sheet}/restore", restore_body(2, 1)).status() == 200
  _ = send_content(author, url, "{name} drawing")
  expect author.post("{url}/previews", move_body([(name, "{name}/moved")])).status() == 200
  expect look_and_approve(lead, propose(author, url, [(name, "{name}/moved")])).status() == 200
  _ = propose(author, url, [(name, "{name}/again")])
  held = upload(author, url, "{name}/base.dwg")
  expect lead.get("{url}/proposals/{held.text_at("id")}/content").status() == 200
  Customer {
    people: [lead, author],
    leavers: [(spare, lead.new_request("DELETE", "{url}/members/{spare.name}", ""))],
    refused: [
      (author, "PUT DELETE /projects/:project/members/:name"),
      (author, "POST /projects/:project/proposals/:id/approve"),
      (author, "DELETE /projects/:project/files/:id/revisions/:number/content"),
    ],
  }
}

test "each route keeps projects apart" with scenarios {
  set_time_limit(5m)

  // Account names belong to the whole server, so a lead may add anyone by theirs.
  access_test.run(with_server, set_up_customer, [
    :shared_input("PUT /projects/:project/members/:name", "name"),
  ])
}

test "no sequence of requests breaks a rule" (seed: request_search.Seed) with scenarios {
  set_time_limit(5m)
  request_search.run(with_server, seed, set_up_customer)
}

// The longest way to write a body whose texts have no escapes yet.
fn fully_escaped(body: Str) -> Text {
  var escaped = "", is_in_text = false
  for char in body.chars {
    if char == '"' { is_in_text = not is_in_text }
    if is_in_text and char != '"' {
      escaped.add(`\u` + Int(char).hex(4))
    } else {
      escaped.push_char(char)
    }
  }

  escaped
}

fn filled(number: Int, size: Size) -> Text { "{number}".pad_start(size, 'x') }

test "each route takes its largest body, however its JSON is spelled" with scenarios {
  set_time_limit(120s)
  with_server(() => {
    Office { url, ana, .. } = open_office()
    links = List.filled_by(500, i => (filled(i, 255), filled(i, 500)))
    added = ana.post("{url}/files", fully_escaped(begin_upload(ana, url, filled(0, 400), links)))
    expect added.status() == 201 and added.int_at("links.size") == 500

    revision = fully_escaped(begin_revision(ana, url, 1, links))
    expect ana.put("{url}/files/{added.text_at("id")}", revision).status() == 200

    for i in 1..200 { _ = upload(ana, url, filled(i, 400)) }
    steps = List.filled_by(200, i => (filled(i, 400), filled(200 + i, 400)))
    move = fully_escaped(move_body(steps, List.filled_by(20, i => filled(400 + i, 400))))
    expect ana.post("{url}/previews", move).int_at("files.size") == 200
    expect ana.post("{url}/moves", move).int_at("move.steps.size") == 200
  })
}

// Whether an error's message is in words, with neither a blank nor a code left in it.
fn is_finished(reply: Reply) -> Bool {
  (message, code) = (reply.text_at("message"), reply.text_at("error"))
  not (message.is_blank() or message.has('{') or (code.has('_') and message.contains(code)))
}

// What may be sent as a name, a password or a path.
type Sent = nothing | number | text(Text) | lia | common | blank | long | very_long

fn Sent.as_field(self, name: Str) -> Text? {
  value = match self {
    :nothing => return none
    :number => "2027"
    :text(text) => json.quote(text)
    :lia => `"lia"`
    :common => `"password"`
    :blank => `"{path} {count}"`
    :long => json.quote("x".repeat(300))
    :very_long => json.quote("x".repeat(5_000))
  }

  "{json.quote(name)}:{value}"
}

fn object_of(fields: [(Text, Sent)]) -> Text {
  "\{{fields.filter_map(((name, sent)) => sent.as_field(name)).join(",")}}"
}

type SentPairs = List<(Sent, Sent)> where it.size <= 12

test "whatever is sent, a refusal's message is finished" (pairs: SentPairs) with scenarios {
  set_time_limit(120s)
  with_server(() => {
    office = open_office()
    Office { url, ana, .. } = office
    _ = upload_floor(office)
    for (first, second) in pairs {
      login = object_of([("name", first), ("password", second)])
      step = object_of([("from", first), ("to", second)])
      replies = [
        anonymous().post("/join", login),
        anonymous().post("/login", login),
        ana.post("/projects", object_of([("name", first)])),
        ana.post("{url}/files", object_of([("path", first), ("content", second)])),
        ana.post("{url}/moves", "\{\"steps\":[{step}]}"),
      ]

      for reply in replies { expect reply.status() < 400 or is_finished(reply) }
    }
  })
}
