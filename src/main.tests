import server/scenarios { anonymous }
import ./scenes { sign_up }

fn with_server(scenario: fn()) { scenarios.run(main, scenario) }

test "whoever creates a project is its lead" with scenarios {
  with_server(() => {
    lia = sign_up("lia")
    created = lia.post("/projects", `{"name":"Edifício Ipê"}`)
    expect created.status() == 201 and created.text_at("name") == "Edifício Ipê"
    expect created.json_at("members") == `[{"name":"lia","role":"lead"}]`
    expect lia.post("/projects", `{"name":" "}`).status() == 400
    expect anonymous().post("/projects", `{"name":"Casa"}`).status() == 401
  })
}
