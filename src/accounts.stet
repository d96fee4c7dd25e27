// Invitations, signing in and removing people. Nobody joins uninvited.
import error
import json { Json }
import server/account
import server/auth
import server/http { Anyone, NoLimit, Request, Response, SignedIn, Staff }
import server/members
import server/password_reset
import server/saved_state { Draft, Tx }
import server/verbs { Verbs }
import ./reading
import ./state { database, Role, State }

pub fn add_routes(edit router: http.Router<Text>) {
  router.write("POST /invitations", invite)
  router.read("GET /people", list)
  router.write("DELETE /people/:id", remove)
  router.write("POST /logout", log_out)

  // These hash a password, so they get a longer time limit. server/members limits their rate.
  router.with(members.slow, group => {
    group.write("POST /join", join)
    group.write("POST /login", log_in)
  })
}

// Adds the lead whom the operator names, if that name is new. Earlier leads become executors in the
// same change, so that the new one can remove them.
pub fn appoint_lead() {
  members.add_admin_from_env_with(
    "LEAD_NAME",
    "LEAD_PASSWORD",
    database,
    role: Role.lead.rank,
    (Draft { tx, .. }, lead) => {
      for member in tx.members.list().items {
        if member.role != Role.lead.rank or member.id == lead.id { continue }
        members.set_role(edit tx, member.id, Role.executor.rank, members.allowed_by_app(), database)
      }
    },
  )
}

type InvitedRole = volunteer | executor

data NewInvitation is Json { name: Text, role: InvitedRole }
data Person is Json { id: Text, name: Text, role: Text, has_joined: Bool }

fn person(member: members.Member) -> Person {
  role = Role.all.first_where(role => role.rank == member.role) else panic("an unknown role")
  Person { id: member.id, name: member.name, role: role.name, has_joined: not member.invited }
}

// Staff have a say only over lower roles, but an open invitation is also its latest sender's to
// change. Call this in the change that uses the answer, since the member may join at any moment.
fn permission_over(
  member: members.Member?,
  caller: Staff<Text>,
  state: State,
  tx: Tx,
) -> members.Permission {
  is_own_invitation =
    member is some(invitee) and invitee.invited and state.inviters.get(invitee.id) == tx.user_id
  if is_own_invitation { members.allowed_by_app() } else { members.as_staff(caller) }
}

fn invite(caller: Staff<Text>, request: Request, new: NewInvitation) -> Response {
  role = match new.role {
    :volunteer => Role.volunteer
    :executor => Role.executor
  }

  database.write(request, caller, (state, tx) => {
    code = auth.new_token()
    permission = permission_over(tx.members.by_name(new.name), caller, state, tx)
    member = password_reset.invite_by_hand(edit tx, new.name, code, permission, database)
    members.set_role(edit tx, member.id, role.rank, permission, database)
    state.inviters.put(member.id, tx.user_id)
    tx.mark_response_secret()
    invited = person(members.Member { ..member, role: role.rank })
    http.json_of(201, invited).with_token("code", code)
  })
}

data Acceptance is Json { code: Text, password: account.Password }

fn join(_: Anyone<NoLimit>, request: Request, form: Acceptance) -> Response {
  password_reset.finish(
    request,
    form.code,
    form.password,
    database,
    (Draft { state, tx }, member) => {
      // `remove` may not have got to this invitation yet.
      if state.inviters.get(member.id) is some(sender) and tx.members.get(sender) is none {
        fail error.new(403, code: "bad_code")
      }

      state.inviters.remove(member.id)
      http.json_of(200, person(member))
    },
  )
}

fn log_in(_: Anyone<NoLimit>, request: Request) -> Response {
  members.log_in(request, members.login_in(request, "name"), database, (_, member) => {
    http.json_of(200, person(member))
  })
}

fn log_out(caller: SignedIn<Text>, request: Request) -> Response {
  members.log_out(request, caller, database)
}

data People is Json { people: List<Person> }

fn list(_: Staff<Text>) -> People {
  People { people: database.members().list().items.map(person) }
}

// The invitations that they sent end too, or a removed executor could use one to get back in.
fn remove(caller: Staff<Text>, request: Request, id: Str) -> Response {
  reply = database.write(request, caller, (state, tx) => {
    permission = permission_over(tx.members.get(id), caller, state, tx)
    members.remove_account(edit tx, id, permission, database)
    state.inviters.remove(id)
    end_some_invitations(edit state, edit tx, caller, id)
    http.empty(204)
  })

  while reading.few_rows(request, state => not some_invitees(state, id).is_empty()) {
    database.change(caller, (state, tx) => end_some_invitations(edit state, edit tx, caller, id))
  }

  reply
}

// A change has about a second, and nobody may escape removal by sending more than it can end.
pub const invitations_per_change = 1_000

fn some_invitees(state: State, sender: Str) -> List<Text> {
  var found = List<Text>()
  for row in state.inviters.all() {
    if row.value() == sender { found.push(row.key()) }
    if found.size == invitations_per_change { break }
  }

  found
}

fn end_some_invitations(edit state: State, edit tx: Tx, caller: Staff<Text>, sender: Str) {
  for invited in some_invitees(state, sender) {
    members.remove_account(edit tx, invited, members.as_staff(caller), database)
    state.inviters.remove(invited)
  }
}
