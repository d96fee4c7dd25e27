// A drop box that arranges copies of a project into a family tree, and finds unreleased work.
//
// These are the things that must never happen, and what stops each. The numbers are those of the
// rules in NOTES.md.
//
// 1. Someone gets in uninvited, or anyone but the lead gets rid of an executor who has joined.
//    There's no sign-up, and `State.rules` lets only executors invite. The library gives people a
//    say only over lower roles, and `accounts.permission_over` lets off just an open invitation.
//    `accounts.appoint_lead` demotes every earlier lead, so that a stolen account can be put out.
// 2. A volunteer learns anything of an uncleared file or of the patterns. Names, contents and
//    patterns are `Private`, and what's worked out from them needs an `Executor` to read.
//    privacy.stet proves that no reply to a volunteer depends on any of it. The claims below keep
//    their requests from working on it, which they could time.
// 3. A file is cleared that no executor chose, or a removal ends the wrong clearances.
//    `State.rules` lets only executors clear files. `Executor.clear`, `Executor.remove_upload` and
//    `State.is_valid` claim the rest.
// 4. An upload is altered or partly lost, or a link is stored in place of a folder's work. An
//    upload is saved in one change, `State.rules` refuses any edit to it, and `State.is_valid`
//    keeps it whole. `snapshot.unpack` refuses an archive that has only links.
// 5. A Mac's metadata, or the spelling of an accent, changes a copy's paths or its place.
//    `snapshot.unpack` leaves out the metadata, and `snapshot.clean_path` composes every path.
// 6. The tree misleads. `family.of` claims that identical copies share a place and that no tree has
//    less change. `Executor.all_sifted` claims that it's of the files that the current patterns
//    keep, and `State.rules` has it proved that no write makes its saved work false.
//    `tree.drawn_name` quotes any name that could pass for part of the drawing.
// 7. `same_as` lists an upload with other kept files, or depends on what's saved for the tree.
//    `Executor.same_as` claims that it does neither.
// 8. A released line is called unreleased, or an unreleased one is passed over.
//    `findings.unreleased_lines` claims that each page is right.
// 9. Ignoring loses a file. `Executor.set_patterns` claims that it leaves every file alone, and
//    `State.rules` lets only executors change the patterns.
// 10. A long report fails as uploads come in, or mixes two moments. Its handler claims to read the
//     disk only through a `reading.Report`.

import cores
import settings
import system
import server/auth
import server/config
import server/http
import server/members
import server/private_rows
import server/saved_state
import server/saved_state_disk
import server/store
import ./accounts
import ./clearing
import ./findings
import ./ignoring
import ./privacy
import ./snapshot
import ./state { database, Role }
import ./tree
import ./uploads

// Nothing else gets around the rule that people have a say only over lower roles.
claim never uses members.allowed_by_app except [accounts.permission_over, accounts.appoint_lead]

// Stored names and contents can only be read for an executor, or once they're cleared.
claim never uses private_rows.read_as except [state.as_executor, state.cleared_file]

// An upload's hashes are only read for an executor. Work on them takes a time that depends on
// what's in the files, so it tells a volunteer something even if its result never reaches them.
claim never uses state.State.profile except [
  state.State.kept_profile,
  state.Executor.profile,
  state.Executor.released,
]

claim never uses state.State.kept_profile except [
  state.Executor.kept_profile,
  state.Executor.changes_among,
  state.Executor.measure,
  state.Executor.measure_arrival,
]

// Files' names, contents and hashes are the only tables on disk, and only these functions get a row
// of one. `Database.write` gets its own stored replies. The handlers that volunteers can call for
// uploads and cleared files also rule out the other ways to read a table, such as a walk.
claim never uses store.OnDisk.get except [
  state.State.profile,
  state.State.kept_profile,
  state.Executor.entries,
  state.read_contents,
  state.keeps_stored_files,
  saved_state.Database.write,
]

// `State.rules` excuses a write that saves stale measures. These two save what they've just
// measured.
claim never uses state.Executor.save_measures except [
  uploads.add_for_executor,
  tree.save_missing_changes,
]

// The same goes for a stale sifting.
claim never uses state.Executor.save_sifting except [
  uploads.add_for_executor,
  tree.save_missing_siftings,
  state.Executor.all_sifted,
]

// The routes that aren't just for executors. privacy.stet has a proof for each of the first four,
// and the rest don't read the uploads. Give a new one a proof too.
const open_routes: [Str] = [
  "GET /releases", "POST /releases", "GET /cleared", "GET /cleared/:id", "POST /join",
  "POST /login", "POST /logout", "GET /healthz",
]

fn add_routes(edit router: http.Router<Text>) {
  claim before http.Router.adds(_, route, _) {
    route.entry is :staff or open_routes.has(route.text)
  }

  accounts.add_routes(edit router)
  uploads.add_routes(edit router)
  tree.add_routes(edit router)
  findings.add_routes(edit router)
  clearing.add_routes(edit router)
  ignoring.add_routes(edit router)
  router.health("/healthz", () => true)
}

fn sign_in(request: http.SignInRequest) -> auth.SignIn<Text> {
  members.identify_caller(request, database.members())
}

fn main() {
  system.private_file_modes()  // so that this machine's other users can't read what it saves
  host = settings.host("HOST") else "127.0.0.1"
  port = settings.port("PORT") else 8080
  http_config = http.Config {
    max_body: 65_536,

    // NFC can triple a path's size, and a URL triples that. The rest is for the headers.
    max_header_bytes: 9 * snapshot.max_path_bytes + 8_192,
    staff_role: Role.executor.rank,
    logged_params: ["id"],
  }

  // Check the settings first, since opening the data may upgrade it, and that can't be undone.
  http_config.validate(host)

  // An upload is one change, which has its files and what's worked out from them.
  options = saved_state.Options { max_change_bytes: 4 * snapshot.max_bytes }
  with saved_state.Store = saved_state_disk.open(database, options) {
    accounts.appoint_lead()
    cores.each(config.core_count(port), _ => {
      http.serve(
        host,
        port,
        http_config,
        sign_in,
        http.coded_errors,
        add_routes,
        store: database.upkeep(),
      )
    })
  }
}
