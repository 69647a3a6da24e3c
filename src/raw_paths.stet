// Looks up paths that are held as bytes, such as an Include's or a link's.
import file_details
import io
import system

// The member's own files and links choose what's read, as they do for ssh.
pub fn path_of(bytes: [u8]) -> Path { system.any_path(system.decode_file_name(bytes)) }

// Links that lead round in a circle are invalid, and have nothing below them.
pub fn is_folder(path: Path) -> Bool {
  (io.stat(path)?.kind == :folder) catch io.Error { reason: :invalid, .. } { false }
}

// A name in a folder. Neither has to exist.
pub data Entry { folder: Path, name: List<u8> }

pub fn Entry.is_same(self, other: Entry) -> Bool {
  @name == other.name
    and is_folder(@folder)
    and is_folder(other.folder)
    and io.is_same_file(@folder, other.folder)
}

// Linux follows no more links than this.
const max_links = 40

// Returns the path's own entry, and then each that its links lead to. The last one is where a file
// would be read or created.
pub fn trail(path: [u8]) -> List<Entry> {
  var entries = List<Entry>(), current = copy path
  loop {
    name_start = (current.find_last('/') else -1) + 1
    folder = current[..name_start]
    entries.push(Entry {
      folder: if folder.is_empty() { "." } else { path_of(folder) },
      name: current[name_start..],
    })

    if entries.size > max_links { return entries }

    // Reading fails if it isn't a link, or if it couldn't be followed either.
    target = file_details.link_target(path_of(current)) catch _ { return entries }
    current = if target.starts_with("/") { target } else { concat([folder, target]) }
  }
}
