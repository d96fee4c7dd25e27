// The routes by which executors read and replace the list of patterns.
import error
import json { Json }
import server/http { Request, Response, Staff }
import server/store
import server/verbs { Verbs }
import ./patterns { max_pattern_chars, max_patterns, Patterns }
import ./reading { Report }
import ./routing
import ./state { as_executor, Count, database }
import ./writing

// JSON may spell each character of the longest list in 12 bytes.
const max_list_bytes = 256 << 10

pub fn add_routes(edit router: http.Router<Text>) {
  router.with(routing.heavy, group => {
    // This saves what it counts, which is safe to repeat or to cut short.
    group.with(http.Options { cancel_on_disconnect: true }, saving => {
      saving.write("GET HEAD /ignored", list)
    })

    group.with(http.Options { max_body: max_list_bytes }, large => {
      large.write("PUT /ignored", replace_list)
    })
  })
}

data NewList is Json { patterns: List<Text> }

fn replace_list(caller: Staff<Text>, request: Request, new: NewList) -> Response {
  parsed = patterns.parse(new.patterns) catch why { fail refusal_error(why) }
  database.write(request, caller, (state, _) => {
    as_executor(caller).set_patterns(edit state, parsed)
    http.empty(204)
  })
}

// A message is logged, so it doesn't quote the pattern, which may name a file that isn't cleared.
fn refusal_error(why: patterns.Refusal) -> error.Error {
  match why {
    :too_many => error.bad_request("there are over {max_patterns} patterns", code: "bad_pattern")
    :bad_pattern(at) => error.bad_request(
      "patterns[{at}] has over {max_pattern_chars} characters, or **, [ or a backslash, or a name that's empty, . or ..",
      code: "bad_pattern",
    )
  }
}

// `files` counts those that the pattern decides, in all of the uploads.
data PatternView { pattern: Text, files: Int }
data PatternList is Json { patterns: List<PatternView> }

fn list(caller: Staff<Text>, request: Request) -> PatternList {
  claim never uses store.DiskReads except [reading.Report.entries, save]

  executor = as_executor(caller)
  reading.report(executor, report => {
    current = executor.patterns(report.start)
    if current.is_empty() { return PatternList { patterns: [] } }

    counts = count_all(caller, request, edit report, current)
    var views = List<PatternView>()
    for at, pattern in current.texts() {
      views.push(PatternView { pattern, files: counts.sum(count => count.decided[at]) })
    }

    PatternList { patterns: views }
  })
}

// Counts what no earlier request did. It saves about once a second, so a request that runs out of
// time still helps the next one.
fn count_all(
  caller: Staff<Text>,
  request: Request,
  edit report: Report,
  current: Patterns,
) -> List<Count> {
  executor = as_executor(caller)
  var counts = List<Count>(), unsaved = Map<Text, Count>(), saved_at = Clock.monotonic()
  for (id, upload) in executor.uploads_in_order(report.start) {
    var count = executor.count(report.start, id, current)
    if count.files < upload.file_count {
      entries = report.entries(id)
      while count.files < entries.size {
        count = request.compute(() => count.advanced(entries, current))
        unsaved[id] = count
        if Clock.monotonic() - saved_at >= 1s {
          save(caller, current, edit unsaved)
          saved_at = Clock.monotonic()
        }
      }
    }

    counts.push(count)
  }

  save(caller, current, edit unsaved)
  counts
}

fn save(caller: Staff<Text>, current: Patterns, edit unsaved: Map<Text, Count>) {
  if unsaved.is_empty() { return }
  executor = as_executor(caller)
  _ = writing.save_if_possible(caller, state => executor.save_counts(edit state, current, unsaved))
  unsaved.clear()
}
