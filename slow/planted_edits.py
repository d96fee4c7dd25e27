#!/usr/bin/env python3
"""Makes harmful edits to a copy of the project, one at a time, and expects stet to refuse each.

Run it from the project's top. An argument picks the edits whose names have it.
"""
import shutil
import subprocess
import sys
import tempfile
import textwrap
from pathlib import Path

# STATE stands for the state, and LINES for the hashes to compare.
COMPARE = """\
for other in STATE.uploads.all().keys() {
  _ = STATE.profiles.get(other) is some(known) and known.text_lines == LINES
}"""
WALK = "_ = STATE.profiles.all().values().any(known => known.text_lines == LINES)"
LOOK_UP = """\
for other in STATE.uploads.all().keys() {
  _ = STATE.contents.get((other, files[0].sha256)) is none
}"""
BLANK = "for pair in STATE.changes.all().keys() { STATE.changes.put(pair, profile.no_change) }"
KEEP_ALL = "for (other, upload) in state.uploads.all().to_list() { state.siftings.put(other, upload.whole()) }"
FORGE = """\
for (from, to) in state.changes.all().keys() {
  changes: List<(Text, Change)> = [(to, profile.no_change)]
  @save_measures(edit state, Measures { patterns: @patterns(state), from, changes })
}"""
TELL = """\
twins = state.twins(arrival)
if not twins.is_empty() { return save(edit state, tx, arrival, :release, name, twins) }"""

# These let other modules make the edits, though the tables are private.
HELPERS = f"""
pub fn State.compare(self) {{
{textwrap.indent(COMPARE, "  ")}
}}

pub fn State.blank(edit self) {{
  {BLANK}
}}

pub fn State.twins(self, arrival: Arrival) -> List<UploadView> {{
  @uploads_of(:release)
    .filter(((_, upload)) => upload.fingerprint == arrival.specimen.fingerprint)
    .map(((id, upload)) => upload.view(id))
}}
"""


def filled(edit, state="self", lines="[1]"):
    return edit.replace("STATE", state).replace("LINES", lines)


# Each is a name, a module, the start of the line that the edit goes before, and the edit.
NEW_LINES = "specimen.profile.text_lines"
READS = [
    ("read in add_upload", "state/adding", "  @uploads.insert(", filled(COMPARE, lines=NEW_LINES)),
    ("read by a walk", "state/adding", "  @uploads.insert(", filled(WALK, lines=NEW_LINES)),
    ("read of contents", "state/adding", "  @uploads.insert(", filled(LOOK_UP)),
    ("read of kept hashes", "state/adding", "  @uploads.insert(", filled(COMPARE).replace("profiles", "kept_profiles")),
    ("read in releases", "state/access", "  @summaries(:release).map(", filled(COMPARE)),
    ("read in cleared_file", "state/clearances", "  Clearance { folder, entry } =", filled(COMPARE, "state")),
    ("read in rules", "state", "    is_executor =", filled(COMPARE, "after")),
    ("read in comes_or_goes", "state", "  before.uploads.has(upload)", filled(COMPARE, "after")),
    ("read in save", "uploads", "  view = state.add_upload(", "state.compare()"),
    ("read in examine", "uploads", "  request.compute(", "database.read(request, it => it.compare())"),
    ("read in cleared_list", "clearing", "  by_path =", "state.compare()"),
    ("read in join", "accounts", "      state.inviters.remove(member.id)", "state.compare()"),
]
BLANKS = [
    ("blank in withdraw", "state/clearances", "  state.cleared.remove(id)", filled(BLANK, "state")),
    ("blank in clear", "state/clearances", "  entry_at =", filled(BLANK, "state")),
    ("blank in join", "accounts", "      state.inviters.remove(member.id)", "state.blank()"),
    ("blank beside save_measures", "uploads", "        executor.save_measures(", "state.blank()"),
]
UNSIFTING = ("keep all in withdraw", "state/clearances", "  state.cleared.remove(id)", KEEP_ALL)
FORGERY = ("blank through save_measures", "state/clearances", "  state.cleared.remove(id)", FORGE)
LEAK = ("tell a volunteer of matches", "uploads", "  save(edit state, tx, arrival, :release,", TELL)


def is_refused(project, planted, command, reason):
    name, module, line_start, edit = planted
    path = project / "src" / f"{module}.stet"
    original = path.read_text()
    assert original.count(f"\n{line_start}") == 1, f"{name}: the line for this edit has changed"
    indent = line_start[:len(line_start) - len(line_start.lstrip())]
    edited = f"\n{textwrap.indent(edit, indent)}\n{line_start}"
    path.write_text(original.replace(f"\n{line_start}", edited))
    run = subprocess.run(["stet", command], cwd=project, capture_output=True, text=True)
    path.write_text(original)

    output = run.stdout + run.stderr
    refused = run.returncode != 0 and reason in output
    print(f"refused: {name}" if refused else f"MISSED: {name}\n{output}", flush=True)
    return refused


with tempfile.TemporaryDirectory() as folder:
    project = Path(folder)
    for file in ("package.stet", "README.md"):
        shutil.copy(file, project)
    for part in ("src", "proofs", "saved"):
        shutil.copytree(part, project / part)
    with open(project / "src" / "state" / "access.stet", "a") as access:
        access.write(filled(HELPERS))
    subprocess.run(["stet", "check"], cwd=project, capture_output=True, check=True)

    trials = [(planted, "check", "claim never uses") for planted in READS + [FORGERY]]
    trials += [(planted, "prove", "has_true_changes") for planted in BLANKS]
    trials += [(UNSIFTING, "prove", "has_true_siftings")]
    trials += [(LEAK, "prove", "couldn't prove `identical(first, second)`")]
    wanted = "".join(sys.argv[1:])
    results = [is_refused(project, *trial) for trial in trials if wanted in trial[0][0]]
    sys.exit(not results or not all(results))
