// The ways to save what slow work has found. It's done before the write, which holds up all others.
import error
import server/http { Request, Response, Staff }
import server/saved_state { Tx }
import ./state { database, State }

// Makes a route's write, once `catch_up` has done the work that it needs. If other writes have left
// that out of date, `write` returns none. Nothing is saved then, and it all starts again.
pub fn when_caught_up<Work: Owned>(
  request: Request,
  caller: Staff<Text>,
  take work: Work,
  catch_up: fn(edit Work) fails error.Error,
  write: fn(edit State, edit Tx, Work) -> Response? fails error.Error,
) -> Response {
  loop {
    catch_up(edit work)
    return database.write(request, caller, (state, tx) => {
      write(edit state, edit tx, work) else {
        // A request may only write again if it has rolled back and failed.
        tx.rollback()
        fail error.conflict(code: "out_of_date")
      }
    }) catch error.Error { code: "out_of_date", .. } {
      continue
    }
  }
}

// Saves work so that later requests won't have to repeat it, and returns false if the store can't
// take it. The request can still be answered, as it has to be when the disk is full.
pub fn save_if_possible(caller: Staff<Text>, save: fn(edit State) fails error.Error) -> Bool {
  database.change(caller, (state, _) => save(edit state)) catch e {
    if e.status < 500 { fail e }
    return false
  }

  true
}
