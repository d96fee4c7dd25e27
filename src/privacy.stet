// Proves that no reply to a volunteer depends on an uncleared file. Each function here makes one
// route's reply in two states that `looks_like` can't tell apart, and claims that the two are the
// same, whether they're answers or refusals. Nothing calls this code.
import error
import server/saved_state { Tx }
import ./clearing { WhichPage }
import ./patterns { Patterns }
import ./state {
  Arrival, Count, Executor, Measures, Sifting, State, UploadName, UploadView, releases_agree,
}
import ./uploads

type Outcome<T> = replied(T) | refused(error.Error)

fn outcome<T>(reply: fn() -> T fails error.Error) -> Outcome<T> {
  :replied(reply() catch refusal { return :refused(refusal) })
}

// GET /releases
pub fn release_list_hides(a: State, b: State) -> ProofOnly<Bool> fails nothing {
  proved require a.looks_like(b)
  claim result

  proof releases_agree(a, b)
  (first, second) = (outcome(() => uploads.release_list(a)), outcome(() => uploads.release_list(b)))
  proof_only(identical(first, second))
}

// GET /cleared
pub fn cleared_list_hides(a: State, b: State, which: WhichPage) -> ProofOnly<Bool> fails nothing {
  proved require a.looks_like(b)
  claim result

  first = outcome(() => clearing.cleared_list(a, which))
  second = outcome(() => clearing.cleared_list(b, which))
  proof_only(identical(first, second))
}

// GET /cleared/:id
pub fn download_hides(a: State, b: State, id: Str) -> ProofOnly<Bool> fails nothing {
  proved require a.looks_like(b)
  claim result

  first = outcome(() => clearing.cleared_download(a, id))
  second = outcome(() => clearing.cleared_download(b, id))
  proof_only(identical(first, second))
}

// POST /releases, even of a right guess at a folder. The two states go on looking alike, so later
// replies hide as much.
pub fn upload_hides(
  edit a: State,
  edit b: State,
  tx: Tx,
  arrival: Arrival,
  name: UploadName,
) -> ProofOnly<Bool> fails nothing {
  proved require a.is_valid() and b.is_valid() and a.looks_like(b)
  claim result

  proof releases_agree(a, b)
  first = outcome(() => uploads.save_for_volunteer(edit a, tx, arrival, name))
  second = outcome(() => uploads.save_for_volunteer(edit b, tx, arrival, name))
  prove identical(first, second)
  prove first is :refused(_) or a.looks_like(b)
  proof_only(identical(first, second) and (first is :refused(_) or a.looks_like(b)))
}

// A volunteer can't tell that a folder has been added.
pub fn new_folder_is_hidden(
  edit state: State,
  tx: Tx,
  arrival: Arrival,
  name: UploadName,
  same_as: List<UploadView>,
) -> ProofOnly<Bool> fails nothing {
  proved require state.is_valid()
  claim result

  saved = outcome(() => uploads.save(edit state, tx, arrival, :folder, name, same_as))
  proof_only(saved is :refused(_) or state.looks_like(old state))
}

// Nor that changes have been measured, as they are for a new folder and for the tree.
pub fn measures_are_hidden(
  edit state: State,
  executor: Executor,
  measures: Measures,
) -> ProofOnly<Bool> fails nothing {
  claim result

  executor.save_measures(edit state, measures)
  proof_only(state.looks_like(old state))
}

// Nor that the patterns have been replaced. `looks_like` says nothing of them, so the proofs above
// cover two states whose patterns differ in any way.
pub fn patterns_are_hidden(edit state: State, executor: Executor, new: Patterns) -> ProofOnly<Bool>
    fails nothing {
  claim result

  executor.set_patterns(edit state, new)
  proof_only(state.looks_like(old state))
}

// Nor that an upload has been sifted.
pub fn siftings_are_hidden(
  edit state: State,
  executor: Executor,
  sifting: Sifting,
) -> ProofOnly<Bool> fails nothing {
  claim result

  executor.save_sifting(edit state, sifting)
  proof_only(state.looks_like(old state))
}

// Nor that two folders have been compared, as they are before one is removed.
pub fn overlaps_are_hidden(
  edit state: State,
  executor: Executor,
  id: Str,
  other: Str,
) -> ProofOnly<Bool> fails nothing {
  claim result

  _ = outcome(() => executor.compare_folders(edit state, id, other))
  proof_only(state.looks_like(old state))
}

// Nor that the files which each pattern decides have been counted.
pub fn counts_are_hidden(
  edit state: State,
  executor: Executor,
  counted: Patterns,
  counts: Map<Text, Count>,
) -> ProofOnly<Bool> fails nothing {
  claim result

  executor.save_counts(edit state, counted, counts)
  proof_only(state.looks_like(old state))
}
