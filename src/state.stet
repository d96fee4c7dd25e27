// The stored data, and the rules that every change to it follows. Only this module can reach the
// uploads' tables. Each of its parts has both the reads and the writes for one subject.
part state/access
part state/adding
part state/clearances
part state/counting
part state/matching
part state/matching_proof
part state/measuring
part state/measuring_proof
part state/pattern_list
part state/removing
part state/sifting
part state/sifting_proof
part state/validity

import error
import json { Json }
import server/http
import server/private_rows { Private, Reader }
import server/saved_state { Tx }
import server/store
import ./lines
import ./patterns { Patterns }
import ./profile { Change, Profile }
import ./released { Released }
import ./snapshot { Digest, File, Snapshot }

// A higher rank includes the lower ones. The lead is the executor whom the operator names.
pub table Role | rank: Int {
  volunteer    | 0
  executor     | 1
  lead         | 2
}

// The owner of every `Private` row. state/access.stet says who may read for them.
pub const estate = "estate"

pub type Kind = folder | release
pub type UploadName = Text where 1 <= it.char_count() <= 200, "must have 1 to 200 characters"

pub data Upload {
  kind: Kind,
  name: UploadName,
  uploader: Text,  // Their name, which outlasts their account.
  fingerprint: Digest,
  file_count: Size,
  line_count: Size,  // in its text files
  binary_line_count: Size,
}

// Volunteers get this for releases, so it leaves out the fingerprint and all else about the files.
pub data UploadView is Json { id: Text, kind: Kind, name: Text, uploader: Text }

pub fn Upload.view(self, id: Str) -> UploadView {
  UploadView { id, kind: @kind, name: @name, uploader: @uploader }
}

pub data Entry { path: Text, size: Size, sha256: Digest }

pub fn Entry.id(self) -> Digest { snapshot.version_id(@path, @sha256) }

// An upload's files, in the order of their paths.
pub data Manifest { entries: List<Entry> }

pub data Contents { bytes: List<u8> }

// The keys of `State.staleness`.
const latest_measures = 0
const latest_sifting = 1

pub type State {
  // Who sent each invitation that's still open, by the invited member's id.
  pub inviters: store.Table<Text, Text> = store.Table(),

  // These are all by the upload's id. Uploads share no rows, so that nothing about storing a
  // volunteer's release depends on whether a folder has the same files.
  uploads: store.Table<Text, Upload> = store.Table(),
  manifests: store.Table<Text, Private<Manifest>, store.OnDisk> = store.Table(),
  contents: store.Table<(Text, Digest), Private<Contents>, store.OnDisk> = store.Table(),
  profiles: store.Table<Text, Profile, store.OnDisk> = store.Table(),

  // The executors' list, under `list_key`. There's no row while it's empty.
  pattern_list: store.Table<Int, Private<Patterns>> = store.Table(),

  // What that list keeps of each upload that has been sifted since it was put. A kept profile only
  // counts while its upload has a sifting with ignored files. Earlier lists may have left others.
  siftings: store.Table<Text, Kept> = store.Table(),
  kept_profiles: store.Table<Text, Profile, store.OnDisk> = store.Table(),

  // The pairs of uploads whose kept files have been measured, in one direction or the other.
  changes: store.Table<(Text, Text), Change> = store.Table(),

  // How many of each upload's files each pattern of that list decides, as far as they're counted.
  counts: store.Table<Text, Count> = store.Table(),

  // What a folder that's being removed has in common with each of the others.
  overlaps: Overlaps = store.Table(),

  // Whether the latest measures and the latest sifting were out of date when they were saved. Only
  // proofs know that, and a State can only keep such a value in a table that isn't saved.
  staleness: store.Table<Int, ProofOnly<Bool>, store.Unsaved> = store.Table(),

  // By `Entry.id`, so that no other contents under the same path are cleared with it.
  pub readonly cleared: Clearances = store.Table(),
}

pub State is store.Tables

pub const database = saved_state.Database<State>.new()

pub State is saved_state.Stored {
  keeps_members = true

  fn rules(before: State, after: State, edit tx: Tx) {
    // A new table won't compile until it's listed here.
    State {
      inviters,
      uploads,
      manifests: _,
      contents: _,
      profiles: _,
      pattern_list,
      siftings: _,
      kept_profiles: _,
      changes: _,
      counts: _,
      overlaps: _,
      staleness: _,
      cleared,
    } = after

    is_executor = tx.role >= Role.executor.rank

    executors_invite = inviters.all_new_values(before.inviters, id => id, _ => is_executor)
    kept_executors_invite = tx.keeps_rule("only an executor invites people", executors_invite)
    proved require kept_executors_invite

    executors_add_folders = uploads.all_new_values(
      before.uploads,
      upload => upload.kind,
      kind => kind is :release or is_executor,
    )
    kept_executors_add_folders =
      tx.keeps_rule("only an executor uploads a folder", executors_add_folders)
    proved require kept_executors_add_folders

    executors_clear = cleared.all_changes(before.cleared, (_, _, _) => is_executor)
    kept_executors_clear =
      tx.keeps_rule("only an executor clears a file or withdraws it", executors_clear)
    proved require kept_executors_clear

    executors_ignore = pattern_list.all_changes(before.pattern_list, (_, _, _) => is_executor)
    kept_executors_ignore = tx.keeps_rule("only an executor changes the patterns", executors_ignore)
    proved require kept_executors_ignore

    is_from_folder = cleared.all_new_values(
      before.cleared,
      clearance => clearance.folder,
      id => uploads.get(id)?.kind is some(:folder),
    )
      and uploads.all_changes(
        before.uploads,
        (id, _, _) => uploads.has(id) or cleared.count_by(it => it.folder, id) == 0,
      )
    kept_is_from_folder = tx.keeps_rule("a cleared file is in a stored folder", is_from_folder)
    proved require kept_is_from_folder

    executors_remove = uploads.all_old_rows(before.uploads, _ => is_executor)
    kept_executors_remove = tx.keeps_rule("only an executor removes an upload", executors_remove)
    proved require kept_executors_remove

    is_kept = uploads.all_changes(before.uploads, (id, _, _) => comes_or_goes(before, after, id))
      and keeps_stored_files(before, after)
    kept_is_kept = tx.keeps_rule("an upload doesn't change while it's stored", is_kept)
    proved require kept_is_kept

    if not tx.skips_proof {
      proved require if before.is_valid() { after.is_valid() }
      proved require if before.has_true_siftings() and not after.saved_stale_sifting() {
        after.has_true_siftings()
      }

      proved require if before.has_true_changes() and not after.saved_stale_measures() {
        after.has_true_changes()
      }
    }
  }
}

// This runs in a volunteer's writes too, so it reads only the rows that the write changed.
fn keeps_stored_files(before: State, after: State) -> Bool {
  claim never uses store.DiskReads except [store.OnDisk.get, store.OnDisk.get_before]
  claim never uses store.Table.get except [store.Table.all_changes]

  State { manifests, profiles, contents, .. } = after
  manifests.all_changes(before.manifests, (id, _, _) => comes_or_goes(before, after, id))
    and profiles.all_changes(before.profiles, (id, _, _) => comes_or_goes(before, after, id))
    and contents.all_changes(before.contents, ((id, _), _, _) => comes_or_goes(before, after, id))
}

fn comes_or_goes(before: State, after: State, upload: Str) -> Bool {
  before.uploads.has(upload) != after.uploads.has(upload)
}
