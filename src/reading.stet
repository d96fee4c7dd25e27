// The three ways for a handler to read the state. As it merges its files, the store may end a read
// of a state that has been replaced, after as little as a second away from the disk. So choose by
// what the work needs from the disk:
// - `few_rows`, if that's nothing, or a row or two that it fetches before any slow work. If the
//   store does end that read, the request ends with it.
// - `many_rows`, if it's many rows that have to be of one State, as they do for a proof. An ended
//   read starts again, but a flood of uploads can still make it fail.
// - `report`, for any other work on many rows. Uploads can't make that fail.
import error
import tasks
import server/http { Request }
import server/store
import ./profile { Profile }
import ./released { Released }
import ./state { database, Entry, Executor, State }

pub fn few_rows<T: Copy + Owned>(request: Request, f: fn(State) -> T fails error.Error) -> T {
  database.read(request, f)
}

// The store ends reads only now and then, so more failures than this mean a slow disk or no time
// left.
const max_tries = 5

fn retried<T: Owned>(attempt: fn() -> T fails error.Error) -> T {
  for _ in 1..max_tries {
    return attempt() catch error.Error { status: 503, .. } { continue }
  }

  attempt()
}

pub fn many_rows<T: Copy + Owned>(request: Request, f: fn(State) -> T fails error.Error) -> T {
  retried(() => {
    tasks.isolated(() => database.read(request, f)) catch tasks.StopReport(stop) {
      fail error.new(status_for(stop.reason), "a read was stopped: {stop.reason}")
    }
  })
}

table status_for(reason: tasks.StopReason) -> u16 {
  :canceled or :shutdown => 503
  :memory                => 507
  :panic or :cpu         => 500
}

// A report on the estate as it was at `start`, whose tables in memory can always be read. Its
// methods fetch one row at a time from the disk, and the work on it is done outside that read, so
// that no read is long.
pub type Report { executor: Executor, pub readonly start: Frozen<State>, source: Frozen<State> }

// Starts `work` again if an upload that it needs can no longer be read.
pub fn report<T: Owned>(executor: Executor, work: fn(edit Report) -> T fails error.Error) -> T {
  retried(() => {
    start = database.state()
    var fresh = Report { executor, start, source: start }
    work(edit fresh)
  })
}

// `Executor.released` gathers the same lines, but all in one read, since it's proved of one State.
pub fn Report.released(edit self) -> Released {
  var all = Released()
  for (id, _) in @executor.uploads_of(@start, :release) { all.add(@profile(id)) }
  all
}

fn Report.profile(edit self, id: Str) -> Profile {
  @fetch(id, (executor, state) => executor.profile(state, id))
}

pub fn Report.entries(edit self, id: Str) -> List<Entry> {
  @fetch(id, (executor, state) => executor.entries(state, id))
}

pub fn Report.contents(edit self, id: Str, entry: Entry) -> List<u8> {
  @fetch(id, (executor, state) => executor.contents(state, id, entry))
}

// An upload doesn't change while it's stored, so once the store has ended `start`, its rows can
// come from a later state. Until then, even those of one that has been removed can be read.
fn Report.fetch<T: Copy + Owned>(
  edit self,
  id: Str,
  get: fn(Executor, State) -> T fails error.Error,
) -> T {
  retried(() => {
    if not @executor.has_upload(@source, id) {
      fail error.new(503, "an upload was removed during the report")
    }

    store.read_state(@source, state => get(@executor, state)) catch e {
      @source = database.state()
      fail e
    }
  })
}
