// What it means for a measured change to be true: it leads from one kept profile to the other.
part of state

// Each saved change is the one between its two uploads' kept profiles. This isn't part of
// `is_valid`, since a change is measured before the write that saves it, and a proof can't know
// that no random id was removed and drawn again in between. See `Measures.are_current`.
pub spec fn State.has_true_changes(self) -> Bool {
  every from: Text, to: Text {
    if @changes.row((from, to)) is some(change) { @is_change(change, from, to) }
  }
}

pub spec fn State.is_change(self, change: Change, from: Text, to: Text) -> Bool {
  @kept_profile_row(from) is some(before)
    and @kept_profile_row(to) is some(after)
    and change.leads(before, after)
}

pub spec fn State.distance(self, from: Text, to: Text) -> Int {
  before = @kept_profile_row(from) else return 0
  after = @kept_profile_row(to) else return 0
  profile.distance(before, after)
}

// Whether they're right for the uploads that are stored, unless the patterns have changed. That
// lasts until they're saved, since an upload doesn't change while it's stored, its id isn't used
// again, and the same patterns always keep the same files.
spec fn Measures.are_current(self, state: State) -> Bool {
  not state.has_patterns(@patterns)
    or state.sifted(@from) is none
    or (state.kept_profile_row(@from) is some(own) and @lead_from(own, state))
}

spec fn Measures.lead_from(self, own: Profile, state: State) -> Bool {
  every (to, change) in @changes {
    if state.sifted(to) is not none {
      state.kept_profile_row(to) is some(stored) and change.leads(own, stored)
    }
  }
}

spec fn State.saved_stale_measures(self) -> Bool {
  @staleness.row(latest_measures) is some(is_stale) and is_stale
}
