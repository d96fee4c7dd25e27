// The stored data, and the rules that every change to it follows.
import server/saved_state { Tx }
import server/store

// A higher rank includes the lower ones. The lead is the executor whom the operator names.
pub table Role | rank: Int {
  volunteer    | 0
  executor     | 1
  lead         | 2
}

pub type State {
  // Who sent each invitation that's still open, by the invited member's id.
  pub inviters: store.Table<Text, Text> = store.Table(),
}

pub State is store.Tables

pub const database = saved_state.Database<State>.new()

pub State is saved_state.Stored {
  keeps_members = true

  fn rules(before: State, after: State, edit tx: Tx) {
    // A new table won't compile until it's listed here.
    State { inviters } = after
    is_executor = tx.role >= Role.executor.rank

    executors_invite = inviters.all_new_values(before.inviters, id => id, _ => is_executor)
    tx.guard_rule("only an executor invites people", executors_invite)
  }
}
