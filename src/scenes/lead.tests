// Replacing the lead, and README.md's steps for a stolen password.
import server/scenarios { anonymous, start }
import ../main { with_extra_lead, with_server }
import ./steps { clear, invite, joined, log_in, remove_person, restart_with_lead, roles, upload }

test "a new lead replaces the old one, and can put them out for good" with scenarios {
  with_server(() => {
    former = log_in("lead")
    for name in ["bea", "lead"] {
      restart_with_lead(name)
      expect roles(former) == ["bea lead", "lead executor"]
      expect remove_person(former, "bea") == 403
    }

    bea = log_in("bea")
    expect remove_person(bea, "lead") == 204
    if each(false, true) { restart_with_lead("lead") }
    expect former.get("/people").status() == 401
    expect anonymous().post("/login", "name=lead&password=lead+password", :form).status() == 401
    expect roles(bea) == ["bea lead"]
  })
}

test "a start that adds no lead changes nobody's role" with scenarios {
  with_server(() => {
    lead = log_in("lead")
    _ = joined(lead, "eve", "executor")
    _ = invite(lead, "val", "volunteer")
    (name, password) = each(
      ("bea", "short"),
      ("bea", ""),
      ("", "a long password"),
      ("Lead", "a long password"),
      ("eve", "a long password"),
      ("val", "a long password"),
    )

    start(["LEAD_NAME={name}", "LEAD_PASSWORD={password}"])
    expect roles(lead) == ["eve executor", "lead lead", "val volunteer"]

    restart_with_lead("bea")
    expect roles(lead) == ["bea lead", "eve executor", "lead executor", "val volunteer"]
  })
}

// Otherwise removing that person would let the next routine restart demote the lead.
test "a LEAD_NAME that was taken when it was given isn't new once it's free" with scenarios {
  with_server(() => {
    lead = log_in("lead")
    _ = invite(lead, "kim", "executor")
    restart_with_lead("kim")
    expect remove_person(lead, "kim") == 204
    restart_with_lead("kim")
    expect roles(lead) == ["lead lead"]
  })
}

test "data that has two leads keeps them, until a new one replaces both" with scenarios {
  with_extra_lead(() => {
    start(["EXTRA_LEAD=ann"])
    expect roles(log_in("lead")) == ["ann lead", "lead lead"]
    restart_with_lead("bea")
    expect roles(log_in("bea")) == ["ann executor", "bea lead", "lead executor"]
  })
}

test "whatever fails as a new lead is added, there's never a second lead" with scenarios {
  with_server(() => {
    former = log_in("lead")
    simulate(() => restart_with_lead("bea"))
    expect roles(former).count(it => it.ends_with(" lead")) == 1

    restart_with_lead("bea")
    expect roles(former) == ["bea lead", "lead executor"]
  })
}

const readme: Str = embed "../../README.md"

// Whether README.md's steps for a stolen password tell the new lead to call this route.
fn is_recovery_step(route: Str) -> Bool {
  from_heading = readme.cut_text("### If the lead's password is lost or stolen").1
    else panic("README.md has no such section")
  from_heading.cut_text("\n#").0.contains("`{route}`")
}

test "a new lead who follows README.md takes back what a thief cleared" with scenarios {
  with_server(() => {
    thief = log_in("lead")
    val = joined(thief, "val", "volunteer")
    attic = upload(thief, "folder", "attic", [("private.txt", "secret")]).text_at("id")
    id = clear(thief, attic, ["private.txt"]).text_at("files.0.id")

    restart_with_lead("bea")
    bea = log_in("bea")
    expect remove_person(bea, "lead") == 204
    expect val.get("/cleared/{id}").body == "secret"

    if is_recovery_step("GET /cleared") and is_recovery_step("DELETE /cleared/:id") {
      expect bea.delete("/cleared/{bea.get("/cleared").text_at("files.0.id")}").status() == 204
    }

    expect val.get("/cleared/{id}").status() == 404
  })
}

// Where the new lead sees what a thief left by this route. It's none if there's nothing to see.
table review_of(write: Str) -> Str? {
  "POST /login" or "POST /logout"          => none
  "POST /invitations" or "POST /join" or "DELETE /people/:id" => "GET /people"
  "POST /cleared" or "DELETE /cleared/:id" => "GET /cleared"
  "POST /releases"                         => "GET /releases"
  "POST /folders" or "DELETE /uploads/:id" => "GET /folders"
  "PUT /ignored"                           => "GET /ignored"
  else                                     => "a route that isn't listed here"
}

test "README.md's steps for a stolen password look at all that a thief can change" with scenarios {
  with_server(() => {
    writes = scenarios.served_routes()
      .filter(((method, _)) => method is not "GET" | "HEAD")
      .map(((method, path)) => "{method} {path}")
    expect writes.has("POST /cleared")
    expect writes.filter(write => review_of(write) is some(route) and not is_recovery_step(route))
      == []
  })
}
