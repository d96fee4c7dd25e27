// Reads that go on while others write. As it merges its files, the store may end a read of a state
// that has been replaced, after as little as a second away from the disk. In `database.read`, that
// ends the whole request.
import error
import tasks
import server/http { Request }
import server/store
import ./profile { Profile }
import ./state { database, Entry, Executor, State }

// The store ends reads only now and then, so more failures than this mean a slow disk or no time
// left.
const max_tries = 5

fn retried<T: Owned>(attempt: fn() -> T fails error.Error) -> T {
  for _ in 1..max_tries {
    return attempt() catch error.Error { status: 503, .. } { continue }
  }

  attempt()
}

// For work that needs many rows of one state. If the store ends it, it starts again on the latest.
pub fn read<T: Copy + Owned>(request: Request, f: fn(State) -> T fails error.Error) -> T {
  retried(() => {
    tasks.isolated(() => database.read(request, f)) catch tasks.StopReport(stop) {
      fail error.new(status_for(stop.reason), "a read was stopped: {stop.reason}")
    }
  })
}

table status_for(reason: tasks.StopReason) -> u16 {
  :canceled or :shutdown => 503
  :memory                => 507
  :panic or :cpu         => 500
}

// A report on the estate as it was at `start`, whose tables in memory can always be read. Its
// methods each fetch one row from the disk, and leave the work on it to the caller, so that no read
// is long.
pub type Report { executor: Executor, pub readonly start: Frozen<State>, source: Frozen<State> }

// Starts `work` again if an upload that it needs can no longer be read.
pub fn report<T: Owned>(executor: Executor, work: fn(edit Report) -> T fails error.Error) -> T {
  retried(() => {
    start = database.state()
    var fresh = Report { executor, start, source: start }
    work(edit fresh)
  })
}

pub fn Report.profile(edit self, id: Str) -> Profile {
  @fetch(id, (executor, state) => executor.profile(state, id))
}

pub fn Report.entries(edit self, id: Str) -> List<Entry> {
  @fetch(id, (executor, state) => executor.entries(state, id))
}

pub fn Report.contents(edit self, id: Str, entry: Entry) -> List<u8> {
  @fetch(id, (executor, state) => executor.contents(state, id, entry))
}

// An upload doesn't change while it's stored, so once the store has ended `start`, its rows can
// come from a later state. Until then, even those of one that has been removed can be read.
fn Report.fetch<T: Copy + Owned>(
  edit self,
  id: Str,
  get: fn(Executor, State) -> T fails error.Error,
) -> T {
  retried(() => {
    if not @executor.has_upload(@source, id) {
      fail error.new(503, "an upload was removed during the report")
    }

    store.read_state(@source, state => get(@executor, state)) catch e {
      @source = database.state()
      fail e
    }
  })
}
