// GET /ignored and GET /unreleased, while the estate changes under them.
import tasks
import server/scenarios { kill, start, TestClient, wait }
import ../main { with_server, with_slow_report }
import ../model { Model, Project }
import ./actions { act, Action }
import ./steps { joined, log_in, remove_upload, upload }

// The list of patterns and both lists of unreleased files, as they're sent.
fn reports(client: TestClient) -> List<Text> {
  ["/ignored", "/unreleased", "/unreleased?ignored=true"].map(route => client.get(route).body)
}

test "each report is right for one moment, whatever changes as it's made" (
  first: [Project; 3],
  actions: [Action; 4],
) with scenarios {
  set_time_limit(5m)
  with_server(() => {
    lead = log_in("lead")
    val = joined(lead, "val", "volunteer")
    var plain = Model {}
    act(edit plain, :ignore([:sources, :readme]), lead, val)
    for project in first { act(edit plain, :add_folder(project), lead, val) }
    (moments, raced) = simulate(
      only: [],
      () => tasks.all(
        () => {
          var changed = copy plain, seen: List<List<Text>> = [reports(lead)]
          for action in actions.filter(action => action is not :crash) {
            act(edit changed, action, lead, val)
            seen.push(reports(lead))
          }

          seen
        },
        () => List.filled_by(6, _ => reports(lead)),
      ),
    )

    for replies in raced {
      for at, reply in replies { expect moments.any(moment => moment[at] == reply) }
    }
  })
}

test "a report outlasts the state that it started from" with scenarios {
  // If the folder that it hasn't reached is gone by then, it has to be for a later moment.
  (removed, expected) = each((0, `["a","b"]`), (1, `["a","c"]`))
  with_slow_report(() => {
    lead = log_in("lead").with_timeout(5m)
    ids = ["a", "b"].map(name => upload(lead, "folder", name, [(name, "")]).text_at("id"))
    expect lead.post("/compact", "").status() == 204
    kill()
    start([])

    since = scenarios.checkpoint()
    (reply, _) = tasks.all(
      () => lead.get("/slow"),
      () => {
        wait(1s)
        _ = upload(lead, "folder", "c", [("c", "")])
        remove_upload(lead, ids[removed])
        expect lead.post("/compact", "").status() == 204
      },
    )

    expect since.was_logged("a read failed with a 503") and reply.body == expected
  })
}
