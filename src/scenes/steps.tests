// The steps that several files of scenes share. A scene runs the real server on a simulated
// network, disk and clock, by `with_server` in main.tests.
import json
import server/scenarios { Reply, TestClient, anonymous, as_user, start }
import ../packing { packed }

pub fn log_in(name: Str) -> TestClient {
  as_user(name)
    .with_login(anonymous().post("/login", "name={name}&password={name}+password", :form))
}

pub fn invite(inviter: TestClient, name: Str, role: Str) -> Reply {
  inviter.post("/invitations", json.object().put("name", name).put("role", role).finish())
}

pub fn join(invitation: Reply) -> Reply {
  password = "{invitation.text_at("name")} password"
  form = json.object().put("code", invitation.text_at("code")).put("password", password)
  anonymous().post("/join", form.finish())
}

pub fn joined(inviter: TestClient, name: Str, role: Str) -> TestClient {
  expect join(invite(inviter, name, role)).text_at("role") == role
  log_in(name)
}

pub data ListedPerson is json.Json { id: Text, name: Text, role: Text, has_joined: Bool }

pub fn people(executor: TestClient) -> List<ListedPerson> {
  json.decode<List<ListedPerson>>(executor.get("/people").json_at("people"))
}

// Each person as "name role", sorted.
pub fn roles(executor: TestClient) -> List<Text> {
  people(executor).map(person => "{person.name} {person.role}").sorted()
}

// The first lead looks them up, since the remover may not be allowed to.
pub fn remove_person(remover: TestClient, name: Str) -> Int {
  id = people(log_in("lead")).first_where(person => person.name == name)?.id
    else panic("nobody is called {name}")
  remover.delete("/people/{id}").status()
}

pub fn restart_with_lead(name: Str) { start(["LEAD_NAME={name}", "LEAD_PASSWORD={name} password"]) }

pub fn upload(client: TestClient, kind: Str, name: Str, files: [(Str, Str)]) -> Reply {
  client.call_with_bytes("POST", "/{kind}s?name={name}", packed(files))
}

pub const one_file: [(Str, Str)] = [("a.c", "one\n")]

// Uploads a copy that has an object file of its own, and is named and keyed by its number. The
// builds take turns at the kinds.
pub fn upload_build(client: TestClient, at: Int, kinds: [Str] = ["release", "folder"]) -> Reply {
  keyed = client.with_header("idempotency-key", "key-{at}")
  object = "{at}"
  upload(keyed, kinds[at % kinds.size], "{at}", [("a.c", "one\n"), ("a.o", object)])
}

// The names in an accepted upload's `same_as`.
pub fn same_names(uploaded: Reply) -> List<Text> {
  expect uploaded.status() == 201
  json.parse(uploaded.body).at("same_as").items().map(other => other.at("name").text())
}

pub fn is_refused(reply: Reply, code: Str) -> Bool {
  reply.status() == 400 and reply.contains(code)
}

pub fn stored_paths(client: TestClient, uploaded: Reply) -> List<Text> {
  listed = json.parse(client.get("/uploads/{uploaded.text_at("id")}/files").body)
  listed.at("files").items().map(file => file.at("path").text())
}

pub fn remove_upload(client: TestClient, id: Str) {
  expect client.delete("/uploads/{id}").status() == 204
}

// Each place as "its uploads < its parent's first upload", sorted.
pub fn links(tree: Reply) -> List<Text> {
  var first_names = Map<Text, Text>(), found = List<Text>()
  parsed = json.parse(tree.body)
  for place in parsed.at("places").items() {
    names = place.at("uploads").items().map(item => item.at("name").text())
    first_names[place.at("fingerprint").text()] = names[0]
    parent = place.at("parent").opt_text().map(id => first_names.get(id) else panic("no parent"))
    found.push("{names.join(" ")} < {parent else "nothing"}")
  }

  found.sorted()
}

// Reads every page, and returns each file as "path: unreleased lines in so many folders".
pub fn unreleased_files(client: TestClient, query: Str = "") -> List<Text> {
  var found = List<Text>(), from = ""
  loop {
    page = json.parse(client.get("/unreleased?from={from}&{query}").body)
    for file in page.at("files").items() {
      (path, count) = (file.at("path").text(), file.at("unreleased_lines").int())
      found.push("{path}: {count} in {file.at("folders").items().count()}")
    }

    from = page.at("next").opt_text() else return found
  }
}

pub fn clear(client: TestClient, folder: Str, paths: List<Text>) -> Reply {
  client.post("/cleared", json.object().put("folder", folder).put("paths", paths).finish())
}

pub fn ignore(client: TestClient, texts: List<Text>) -> Reply {
  client.put("/ignored", json.object().put("patterns", texts).finish())
}

// Each pattern, with the number of files that it decides.
pub fn decided(client: TestClient) -> List<(Text, Int)> {
  listed = json.parse(client.get("/ignored").body)
  listed.at("patterns").items().map(it => (it.at("pattern").text(), it.at("files").int()))
}

// Lets a generated number choose among the items that there are by then.
pub fn pick<T: Copy + Owned>(items: [T], at: u8) -> T? {
  if items.is_empty() { none } else { items[at % items.size] }
}
