// Inviting people, their sessions and removing them.
import tasks
import server/scenarios { anonymous, day, Reply, TestClient, wait }
import ../accounts
import ../main { with_server }
import ../people_model { People }
import ./steps {
  invite, join, joined, ListedPerson, log_in, people, pick, remove_person, restart_with_lead, roles,
}

test "only executors invite, and nobody is invited as the lead" with scenarios {
  with_server(() => {
    eve = joined(log_in("lead"), "eve", "executor")
    val = joined(eve, "val", "volunteer")
    expect invite(val, "mal", "volunteer").status() == 403
    expect invite(anonymous(), "mal", "volunteer").status() == 401
    expect invite(eve, "mal", "lead").status() == 400
  })
}

test "an invitation can't take over an account, or raise its role" with scenarios {
  with_server(() => {
    lead = log_in("lead")
    val = joined(lead, "val", "volunteer")
    expect invite(lead, "val", "executor").status() == 409
    expect invite(val, "mal", "volunteer").status() == 403
  })
}

test "a code works once, even if it's sent twice at the same time" with scenarios {
  with_server(() => {
    invitation = invite(log_in("lead"), "val", "volunteer")
    statuses = simulate(only: [], () => tasks.map_index(2, _ => join(invitation).status()))
    expect statuses.sorted() == [200, 403]
  })
}

test "a code ends after a week, or when the person is invited again" with scenarios {
  with_server(() => {
    lead = log_in("lead")
    late = invite(lead, "val", "volunteer")
    wait(day * 8)
    expect join(late).status() == 403

    mistake = invite(lead, "val", "executor")
    corrected = invite(lead, "val", "volunteer")
    expect join(mistake).status() == 403
    expect join(corrected).text_at("role") == "volunteer"
  })
}

test "an executor can renew or withdraw their own invitation of an executor" with scenarios {
  with_server(() => {
    lead = log_in("lead")
    (eve, ed) = (joined(lead, "eve", "executor"), joined(lead, "ed", "executor"))
    first = invite(eve, "zed", "executor")
    expect remove_person(ed, "zed") == 403
    for role in ["executor", "volunteer"] { expect invite(ed, "zed", role).status() == 403 }

    second = invite(eve, each("zed", "Zed"), "executor")
    expect second.status() == 201
    expect join(first).status() == 403

    expect remove_person(eve, "zed") == 204
    expect join(second).status() == 403
    expect not lead.get("/people").body.lower_ascii().contains(`"zed"`)
  })
}

test "an executor has no say over one whom they invited, once that one has joined" with scenarios {
  with_server(() => {
    lead = log_in("lead")
    eve = joined(lead, "eve", "executor")
    _ = joined(eve, "zed", "executor")
    expect remove_person(eve, "zed") == 403
    for role in ["executor", "volunteer"] { expect invite(eve, "zed", role).status() == 409 }
    expect log_in("zed").get("/people").status() == 200
    expect remove_person(lead, "zed") == 204
  })
}

test "an executor who joins just as their invitation is changed gets all or nothing"
    with scenarios {
  new_role = each(none, some("executor"), some("volunteer"))
  with_server(() => {
    eve = joined(log_in("lead"), "eve", "executor")
    invitation = invite(eve, "zed", "executor")
    replies = simulate(only: [], () => tasks.map_index(2, turn => match (turn, new_role) {
      (0, _) => join(invitation)
      (_, some(role)) => invite(eve, "zed", role)
      (_, none) => eve.delete("/people/{invitation.text_at("id")}")
    }))

    (joining, change) = (replies[0].status(), replies[1].status())
    login = anonymous().post("/login", "name=zed&password=zed+password", :form)
    if joining == 200 {
      expect change == if new_role is none { 403 } else { 409 }
      expect login.text_at("role") == "executor"
    } else {
      expect change == if new_role is none { 204 } else { 201 }
      expect joining == 403 and login.status() == 401
    }
  })
}

test "signing out ends just that session" with scenarios {
  with_server(() => {
    (first, second) = (log_in("lead"), log_in("lead"))
    expect first.post("/logout", "").status() == 204
    expect first.get("/folders").status() == 401 and second.get("/folders").status() == 200
  })
}

test "an executor can remove a volunteer, and only the lead can remove an executor" with scenarios {
  with_server(() => {
    lead = log_in("lead")
    (eve, ed) = (joined(lead, "eve", "executor"), joined(lead, "ed", "executor"))
    val = joined(lead, "val", "volunteer")
    expect val.get("/people").status() == 403
    expect remove_person(val, "eve") == 403
    expect remove_person(eve, "ed") == 403
    expect remove_person(lead, "lead") == 403
    expect lead.delete("/people/nobody").status() == 404

    expect remove_person(eve, "val") == 204
    expect val.post("/logout", "").status() == 401
    expect remove_person(lead, "ed") == 204
    expect ed.get("/people").status() == 401
  })
}

test "a removed executor's open invitations end, and those who had joined stay" with scenarios {
  with_server(() => {
    lead = log_in("lead")
    eve = joined(lead, "eve", "executor")
    _ = joined(eve, "val", "volunteer")
    (spare, other) = (invite(eve, "spare", "executor"), invite(lead, "vic", "volunteer"))
    expect remove_person(lead, "eve") == 204
    expect join(spare).status() == 403
    expect join(other).status() == 200
    expect lead.get("/people").int_at("people.size") == 3
  })
}

test "a removed executor's invitations all end, even if that takes several changes" with scenarios {
  set_time_limit(5m)
  with_server(() => {
    lead = log_in("lead")
    eve = joined(lead, "eve", "executor")
    sent =
      List.filled_by(accounts.invitations_per_change + 1, i => invite(eve, "v{i}", "volunteer"))
    expect remove_person(lead, "eve") == 204
    expect roles(lead) == ["lead lead"]
    expect join(sent[sent.size - 1]).status() == 403
  })
}

type Invitee = eve | zed | kim

// A number picks one of those who have joined by then.
type PeopleAction =
  | invite_executor(actor: u8, name: Invitee)
  | invite_volunteer(actor: u8, name: Invitee)
  | remove(actor: u8, person: u8)
  | join(Invitee)
  | restart_with_lead(Invitee)

test "the server agrees with a plain model of who may remove whom" (actions: [PeopleAction; 16])
    with scenarios {
  set_time_limit(5m)
  with_server(() => {
    var plain = People {}
    expect plain.start("lead")
    var held = Held { clients: Map.of_pairs([("lead", log_in("lead"))]) }
    opening: List<PeopleAction> = [
      :invite_executor(0, :eve),
      :join(:eve),
      :invite_executor(1, :zed),
    ]
    for action in opening + actions {
      act_on_people(edit plain, edit held, action)
      expect_same_people(plain, held)
    }
  })
}

// People's sessions and latest invitations, by name.
data Held { clients: Map<Text, TestClient>, invitations: Map<Text, Reply> = Map() }

fn act_on_people(edit plain: People, edit held: Held, action: PeopleAction) {
  match action {
    :invite_executor(at, invitee) | :invite_volunteer(at, invitee) => {
      actor = pick(plain.joined_names(), at) else panic("nobody has joined")
      role = if action is :invite_executor(_, _) { "executor" } else { "volunteer" }
      reply = invite(held.clients[actor], invitee.name, role)
      expect reply.status() == plain.invite(actor, invitee.name, role)
      if reply.status() != 201 { return }
      if held.invitations.get(invitee.name) is some(earlier) {
        expect join(earlier).status() == 403
      }

      held.invitations[invitee.name] = reply
    }
    :remove(at, person_at) => {
      actor = pick(plain.joined_names(), at) else panic("nobody has joined")
      person = pick(listed_people(plain, held), person_at) else panic("nobody is listed")
      expect held.clients[actor].delete("/people/{person.id}").status()
        == plain.remove(actor, person.name)
    }
    :join(invitee) => if held.invitations.get(invitee.name) is some(invitation) {
      status = join(invitation).status()
      expect status == plain.join(invitee.name)
      if status == 200 { held.clients[invitee.name] = log_in(invitee.name) }
    }
    :restart_with_lead(named) => {
      restart_with_lead(named.name)
      if plain.start(named.name) { held.clients[named.name] = log_in(named.name) }
    }
  }
}

fn listed_people(plain: People, held: Held) -> List<ListedPerson> {
  lead = plain.joined_names().first_where(name => plain.by_name[name].role == "lead")
    else panic("there's no lead")
  people(held.clients[lead])
}

fn expect_same_people(plain: People, held: Held) {
  expect listed_people(plain, held).map(it => (it.name, it.role, it.has_joined)).sorted()
    == plain.by_name.map((name, it) => (name, it.role, it.sender is none)).sorted()
}
