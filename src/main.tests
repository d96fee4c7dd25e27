// These tests run the real server on a simulated network, disk and clock.
import json
import tasks
import server/scenarios { Reply, TestClient, anonymous, as_user, day, wait }

fn with_server(scenario: fn()) {
  scenarios.run(main, settings: ["LEAD_NAME=lead", "LEAD_PASSWORD=lead password"], scenario)
}

fn log_in(name: Str) -> TestClient {
  as_user(name)
    .with_login(anonymous().post("/login", "name={name}&password={name}+password", :form))
}

fn invite(inviter: TestClient, name: Str, role: Str) -> Reply {
  inviter.post("/invitations", json.object().put("name", name).put("role", role).finish())
}

fn join(invitation: Reply) -> Reply {
  password = "{invitation.text_at("name")} password"
  form = json.object().put("code", invitation.text_at("code")).put("password", password)
  anonymous().post("/join", form.finish())
}

fn joined(inviter: TestClient, name: Str, role: Str) -> TestClient {
  expect join(invite(inviter, name, role)).text_at("role") == role
  log_in(name)
}

test "only executors invite, and nobody is invited as the lead" with scenarios {
  with_server(() => {
    eve = joined(log_in("lead"), "eve", "executor")
    val = joined(eve, "val", "volunteer")
    expect invite(val, "mal", "volunteer").status() == 403
    expect invite(anonymous(), "mal", "volunteer").status() == 401
    expect invite(eve, "mal", "lead").status() == 400
  })
}

test "an invitation can't take over an account, or raise its role" with scenarios {
  with_server(() => {
    lead = log_in("lead")
    val = joined(lead, "val", "volunteer")
    expect invite(lead, "val", "executor").status() == 409
    expect invite(val, "mal", "volunteer").status() == 403
  })
}

test "a code works once, even if it's sent twice at the same time" with scenarios {
  with_server(() => {
    invitation = invite(log_in("lead"), "val", "volunteer")
    statuses = simulate(only: [], () => tasks.map_index(2, _ => join(invitation).status()))
    expect statuses.sorted() == [200, 403]
  })
}

test "a code ends after a week, or when the person is invited again" with scenarios {
  with_server(() => {
    lead = log_in("lead")
    late = invite(lead, "val", "volunteer")
    wait(day * 8)
    expect join(late).status() == 403

    mistake = invite(lead, "val", "executor")
    corrected = invite(lead, "val", "volunteer")
    expect join(mistake).status() == 403
    expect join(corrected).text_at("role") == "volunteer"
  })
}

fn remove_person(remover: TestClient, name: Str) -> Int {
  people = json.parse(log_in("lead").get("/people").body)
  for person in people.at("people").items() {
    if person.at("name").text() == name {
      return remover.delete("/people/{person.at("id").text()}").status()
    }
  }

  panic("nobody is called {name}")
}

test "an executor can remove a volunteer, and only the lead can remove an executor" with scenarios {
  with_server(() => {
    lead = log_in("lead")
    (eve, ed) = (joined(lead, "eve", "executor"), joined(lead, "ed", "executor"))
    val = joined(lead, "val", "volunteer")
    expect val.get("/people").status() == 403
    expect remove_person(val, "eve") == 403
    expect remove_person(eve, "ed") == 403
    expect remove_person(lead, "lead") == 403
    expect lead.delete("/people/nobody").status() == 404

    expect remove_person(eve, "val") == 204
    expect val.post("/logout", "").status() == 401
    expect remove_person(lead, "ed") == 204
    expect ed.get("/people").status() == 401
  })
}

test "a removed executor's open invitations end, and those who had joined stay" with scenarios {
  with_server(() => {
    lead = log_in("lead")
    eve = joined(lead, "eve", "executor")
    _ = joined(eve, "val", "volunteer")
    (spare, other) = (invite(eve, "spare", "executor"), invite(lead, "vic", "volunteer"))
    expect remove_person(lead, "eve") == 204
    expect join(spare).status() == 403
    expect join(other).status() == 200
    expect lead.get("/people").int_at("people.size") == 3
  })
}
