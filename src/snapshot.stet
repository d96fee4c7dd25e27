// One copy of the project: its files' paths and contents, and nothing else. Dates, owners, modes,
// a Mac's metadata, how accents are spelled, the folder's own name and the order in which it was
// packed make no difference.
import codec
import sha256
import unicode
import ./lines
import ./tar

pub const max_files = 20_000
pub const max_bytes = 64 << 20
pub const max_lines = 4_000_000
pub const max_path_bytes = 4_096

// A SHA-256 hash, in hex.
pub type Digest = Text

pub data File { path: Text, sha256: Digest, contents: List<u8> }

pub type Snapshot { pub readonly files: List<File> }
  claim every file in @files { file.sha256 == digest(file.contents) }

  // No path has two files, and the order in which they were packed is gone.
  claim every i in 0..@files.size, j in i + 1..@files.size { @files[i].path < @files[j].path }

pub type Refusal =
  | no_files
  | too_many_files
  | too_large
  | too_many_lines
  | bad_path
  | repeated_path
  | broken_link
  | only_links

// A file's bytes are hashed once, however many hard links name them. A symbolic link counts as a
// file that holds its target, as in git. It's never followed.
type Body { bytes: [u8], sha256: Digest, is_symbolic_link: Bool }
  claim @sha256 == digest(@bytes)

// Returns the archive's files in the order of their paths, which start inside the project's folder.
pub fn unpack(archive: [u8]) -> Snapshot {
  var contents_at = Map<Text, Body>(), folders = List<Text>()
  var metadata_at = Map<Text, Body>()  // An ordinary file may be a hard link to one of these.
  var has_only_links = true
  for member in tar.members(archive) {
    body = match member.kind {
      :folder => {
        folders.push(clean_path(member.name))
        continue
      }
      :file(bytes) | :symbolic_link(bytes) => Body {
        bytes,
        sha256: digest(bytes),
        is_symbolic_link: member.kind is :symbolic_link(_),
      }
      :hard_link(target) => {
        linked = clean_path(target)
        contents_at.get(linked) else metadata_at.get(linked) else fail Refusal.broken_link
      }
    }

    if is_mac_metadata(member.name, body.bytes) {
      metadata_at[clean_path(member.name, max_path_bytes + metadata_prefix.size)] = body
      continue
    }

    path = clean_path(member.name)
    if path.is_empty() { fail Refusal.bad_path }
    if contents_at.get(path) is some(earlier) and earlier.sha256 != body.sha256 {
      fail Refusal.repeated_path
    }

    if not body.is_symbolic_link { has_only_links = false }
    contents_at[path] = body
  }

  if contents_at.is_empty() { fail Refusal.no_files }
  if contents_at.size > max_files { fail Refusal.too_many_files }

  // Hard links can make the files much larger than their archive.
  bodies = contents_at.values()
  if bodies.sum(body => body.bytes.size) > max_bytes { fail Refusal.too_large }
  if bodies.sum(body => lines.count(body.bytes)) > max_lines { fail Refusal.too_many_lines }
  if has_only_links { fail Refusal.only_links }

  snapshot_of(contents_at, folders)
}

fn snapshot_of(contents_at: Map<Text, Body>, folders: [Text]) -> Snapshot {
  require not contents_at.is_empty()

  // No file is left out, and each has the bytes that it came with.
  claim result.files.size == contents_at.size
  claim every path, body in contents_at {
    any file in result.files { path.ends_with(file.path) and file.contents == body.bytes }
  }

  paths = contents_at.keys()
  top = top_prefix(paths, folders)
  var files = paths.map(path => {
    body = contents_at[path]
    File { path: path[top.size..], sha256: body.sha256, contents: body.bytes }
  })

  files.sort_by(file => file.path[..])
  Snapshot { files }
}

// Identical folders, and only those, have the same fingerprint.
pub fn Snapshot.fingerprint(self) -> Digest { fingerprint(@files) }

// The files have to be in the order of their paths.
pub fn fingerprint(files: [File]) -> Digest {
  fingerprint_of_versions(files.map(file => version_id(file.path, file.sha256)))
}

pub fn fingerprint_of_versions(ids: [Digest]) -> Digest { digest(ids.join("")) }

// Names one version of one file, in whichever uploads have it.
pub fn version_id(path: Str, contents: Digest) -> Digest { digest("{contents} {path}") }

pub fn digest(bytes: [u8]) -> Digest { codec.hex(sha256.sha256(bytes)) }

// A Mac's tar puts each file's attributes and resource fork in a second file, in AppleDouble
// format, whose name is the first one's with this in front.
const metadata_prefix = "._"
const apple_double_magic: [u8] = [0x00, 0x05, 0x16, 0x07]

fn is_mac_metadata(name: [u8], contents: [u8]) -> Bool {
  own_name = name.cut_last('/').1 else name
  own_name.starts_with(metadata_prefix) and contents.starts_with(apple_double_magic)
}

// The limit counts the archive's bytes. The path is in NFC, which can make it three times as long.
fn clean_path(name: [u8], max_size: Size = max_path_bytes) -> Text {
  if name.size > max_size or name.has(0) { fail Refusal.bad_path }
  parts = name.split('/').filter(part => not part.is_empty() and part != ".".bytes)
  if parts.any(part => part == "..".bytes) { fail Refusal.bad_path }
  unicode.nfc(parts.map(part => decode(part)).join("/"))
}

// Old machines wrote names and files in Latin-1, which any bytes can be read as.
pub fn decode(bytes: [u8]) -> Text {
  if bytes.utf8() is some(text) { return text }
  var text = ""
  for byte in bytes { text.push_char(Char(byte)) }
  text
}

// Returns what to take off the start of every path. That's the outermost folder that the archive
// lists around all of its files, or else the innermost one that has them all, if any.
fn top_prefix(paths: [Text], folders: [Text]) -> Text {
  require not paths.is_empty()
  claim every path in paths { path.starts_with(result) }

  if folders.any(folder => folder.is_empty()) { return "" }
  var start = paths[0][..]
  for done, path in paths {
    invariant every at in 0..done { paths[at].starts_with(start) }

    start = start.first_bytes(start.bytes.common_prefix(path.bytes).size)
  }

  listed = folders.map(folder => "{folder}/").filter(prefix => start.starts_with(prefix))
  if listed.min_by(prefix => prefix.size) is some(outermost) { return outermost }
  if start.cut_last('/') is (folder, some(_)) { "{folder}/" } else { "" }
}
