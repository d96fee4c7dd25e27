// The ways to start the real server on a simulated network, disk and clock. The tests that do so
// are in scenes/, which has a file for each subject.
import server/scenarios
import server/verbs { Verbs }
import ./reading
import ./routing

const first_lead: [Str] = ["LEAD_NAME=lead", "LEAD_PASSWORD=lead password"]

pub fn with_server(scene: fn()) { scenarios.run(main, settings: first_lead, scene) }

// Earlier versions added a lead like this, beside any others.
fn add_extra_lead() {
  with saved_state.Store = saved_state_disk.open(database) {
    members.add_admin_from_env("EXTRA_LEAD", "LEAD_PASSWORD", database, role: Role.lead.rank)
  }
}

fn main_with_extra_lead() -> u8 {
  add_extra_lead() catch e { panic("the extra lead wasn't added: {e}") }
  main()
}

// Each start also adds the lead whom EXTRA_LEAD names.
pub fn with_extra_lead(scene: fn()) {
  scenarios.run(main_with_extra_lead, settings: first_lead, scene)
}

// A scene's work takes no time, so this report sleeps, for long enough that the store ends its
// state. It lists each folder's first path.
fn slow_report(caller: http.Staff<Text>) -> List<Text> {
  executor = state.as_executor(caller)
  reading.report(executor, report => {
    folders = executor.uploads_of(report.start, :folder)
    folders.map(((id, _)) => {
      entries = report.entries(id)
      _ = Timer.sleep(70s)
      entries[0].path
    })
  })
}

fn add_slow_routes(edit router: http.Router<Text>) {
  add_routes(edit router)
  router.with(routing.heavy, group => {
    group.read("GET /slow", slow_report)
    group.write("POST /compact", (_: http.Staff<Text>) => database.erase_removed_data())
  })
}

fn serve_slow_report() {
  with saved_state.Store = saved_state_disk.open(database) {
    accounts.appoint_lead()
    http_config = http.Config { staff_role: Role.executor.rank }
    http.serve(
      "127.0.0.1",
      scenarios.port,
      http_config,
      sign_in,
      http.coded_errors,
      add_slow_routes,
      store: database.upkeep(),
    )
  }
}

fn main_with_slow_report() -> u8 {
  serve_slow_report() catch e { panic("the server failed: {e}") }
  0
}

// The server also has GET /slow, and POST /compact, which has the store end its earlier states.
pub fn with_slow_report(scene: fn()) {
  scenarios.run(main_with_slow_report, settings: first_lead, scene)
}
