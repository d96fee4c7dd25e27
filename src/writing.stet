// Writes that go with slow work. Other writers have to wait for a write, so that work is done
// first.
import error
import server/http { Request, Response, Staff }
import server/saved_state { Edit, Tx }
import ./state { database, State }

// Makes a route's write, once `catch_up` has done the work that it needs. Other writes can leave
// that work out of date. `write` then returns none, nothing is saved, and the work catches up
// again.
pub fn when_caught_up<Work: Owned>(
  request: Request,
  caller: Staff<Text>,
  take work: Work,
  catch_up: fn(edit Work) fails error.Error,
  write: fn(edit State, edit Tx, Work) -> Response? fails error.Error,
) -> Response {
  loop {
    catch_up(edit work)
    return database.write(request, caller, (state, tx) => {
      write(edit state, edit tx, work) else {
        // A request may only write again if it has rolled back and failed.
        tx.rollback()
        fail error.conflict(code: "out_of_date")
      }
    }) catch error.Error { code: "out_of_date", .. } {
      continue
    }
  }
}
