// The routes by which executors read and replace the list of patterns.
import error
import json { Json }
import server/http { Request, Response, Staff }
import server/store
import server/verbs { Verbs }
import ./patterns { max_pattern_chars, max_patterns }
import ./reading
import ./state { as_executor, database, Executor, State }
import ./uploads

// JSON may spell each character of the longest list in 12 bytes.
const max_list_bytes = 256 << 10

pub fn add_routes(edit router: http.Router<Text>) {
  router.with(uploads.heavy, group => {
    group.read("GET /ignored", list)
    group.with(http.Options { max_body: max_list_bytes }, large => {
      large.write("PUT /ignored", replace_list)
    })
  })
}

data NewList is Json { patterns: List<Text> }

fn replace_list(caller: Staff<Text>, request: Request, new: NewList) -> Response {
  parsed = patterns.parse(new.patterns) catch why { fail refusal_error(why) }
  database.write(request, caller, (state, _) => {
    as_executor(caller).set_patterns(edit state, parsed)
    http.empty(204)
  })
}

// A message is logged, so it doesn't quote the pattern, which may name a file that isn't cleared.
fn refusal_error(why: patterns.Refusal) -> error.Error {
  match why {
    :too_many => error.bad_request("there are over {max_patterns} patterns", code: "bad_pattern")
    :bad_pattern(at) => error.bad_request(
      "patterns[{at}] has over {max_pattern_chars} characters, or **, [ or a backslash, or a name that's empty, . or ..",
      code: "bad_pattern",
    )
  }
}

// `files` counts those that the pattern decides, in all of the uploads.
data PatternView { pattern: Text, files: Int }
data PatternList is Json { patterns: List<PatternView> }

fn list(caller: Staff<Text>, request: Request) -> PatternList {
  claim never uses store.DiskReads except [reading.Report.entries]

  database.read(request, state => pattern_list(state, as_executor(caller)))
}

fn pattern_list(state: State, executor: Executor) -> PatternList {
  current = executor.patterns(state)
  if current.is_empty() { return PatternList { patterns: [] } }

  var views = current.texts().map(pattern => PatternView { pattern, files: 0 })
  for (id, _) in executor.uploads_of(state, :release) + executor.uploads_of(state, :folder) {
    for entry in executor.entries(state, id) {
      if current.decider(entry.path) is some(at) { views[at].files += 1 }
    }
  }

  PatternList { patterns: views }
}
