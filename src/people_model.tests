// A plain model of who may invite and remove whom, written from NOTES.md. It shares no code with
// the server, and scenes/people.tests compares the two. Each request returns the status that it
// should get.

// `sender` is who last invited them, until they join.
pub data ModelPerson { role: Text, sender: Text? = none }

pub data People { by_name: Map<Text, ModelPerson> = Map(), lead_names: List<Text> = [] }

pub fn People.joined_names(self) -> List<Text> {
  @by_name.keys().filter(name => @by_name[name].sender is none)
}

fn People.has_say_over(self, actor: Str, person: ModelPerson) -> Bool {
  match @by_name[actor].role {
    "lead" => person.role != "lead"
    "executor" => person.role == "volunteer" or person.sender == actor
    else => false
  }
}

pub fn People.invite(edit self, actor: Str, name: Str, role: Str) -> Int {
  if @by_name[actor].role == "volunteer" { return 403 }
  if @by_name.get(name) is some(person) {
    if person.sender is none { return 409 }
    if not @has_say_over(actor, person) { return 403 }
  }

  @by_name[name] = ModelPerson { role, sender: actor }
  201
}

pub fn People.remove(edit self, actor: Str, name: Str) -> Int {
  if not @has_say_over(actor, @by_name[name]) { return 403 }
  @by_name.retain((other, person) => other != name and person.sender != name)
  204
}

// With the latest code that was made for that name.
pub fn People.join(edit self, name: Str) -> Int {
  edit person = @by_name.get(name) else return 403
  if person.sender.take() is none { 403 } else { 200 }
}

// Starts the server with this LEAD_NAME, and returns whether that adds a lead.
pub fn People.start(edit self, name: Str) -> Bool {
  is_new = not @by_name.has(name) and not @lead_names.has(name)
  @lead_names.push(name)
  if not is_new { return false }
  for other in @by_name.keys() {
    if @by_name[other].role == "lead" { @by_name[other].role = "executor" }
  }

  @by_name[name] = ModelPerson { role: "lead" }
  true
}
