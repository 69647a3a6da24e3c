// Finds the files that one word of an Include line names.
import io
import system
import ./fnmatch { CString, Fnmatch }
import ./raw_paths { Entry, is_folder, path_of }
import ./syntax { Word }

// Where paths start from: $HOME and --ssh-dir.
pub data Folders { home: List<u8>?, ssh: List<u8>? }

pub table PathError | message: Str {
  empty             | "a path is empty"
  other_user        | "~name in a path isn't supported"
  token             | "% in a path isn't supported"
  variable          | `${ in a path isn't supported`
  backslash         | "a backslash in a path isn't supported"
  caret             | "[^ in a path isn't supported"
  no_home           | "the path starts from $HOME, which isn't set"
}

// `name` is the path as the Include gives it, with its wildcards filled in.
pub data Match { name: List<u8>, path: Path }

// Returns the matches in byte order. Any of them may be a folder or a dangling link.
pub fn find(word: Word, folders: Folders) -> List<Match> {
  (start, path) = starting_point(word, folders)
  prefix = word[..word.size - path.size]
  expand(start, path, [])
    .sorted()
    .map(rest => Match { name: prefix + rest, path: path_of(concat([start, rest])) })
    .filter(each => not is_missing(each.path))
}

// Whether the word would lead to a file at `entry` if there were one, directly or through links.
pub fn would_find(word: Word, folders: Folders, entry: Entry) -> Bool {
  // A path that's refused names nothing.
  (start, path) = starting_point(word, folders) catch _ { return false }
  expand(start, path, [entry.name])
    .any(rest => raw_paths.trail(concat([start, rest])).any(reached => reached.is_same(entry)))
}

// Fills in the path's wildcards, as if each folder had the `imagined` names too. The results leave
// out `start`, which is never a pattern.
fn expand(start: [u8], path: [u8], imagined: [CString]) -> List<List<u8>> {
  var found: List<List<u8>> = [[]]
  for index, part in path.split('/').list() {
    above = found.map(so_far => if index == 0 { so_far } else { concat([so_far, "/"]) })
    found = above.flat_map(
      folder => names_for(part, concat([start, folder]), imagined)
        .map(name => concat([folder, name]))
    )
  }

  found
}

// A name that can't be looked up is kept, so that reading it fails and the other matches are known.
fn is_missing(path: Path) -> Bool {
  (io.stat_no_follow(path) is none) catch _ { false }
}

pub fn has_wildcard(word: [u8]) -> Bool {
  word.has('*') or word.has('?') or word.split('/').any(part => has_set(part))
}

// A `]` straight after the `[` is one of the set's characters.
fn has_set(part: [u8]) -> Bool {
  part.find('[') is some(open) and part.find_last(']') is some(close) and close > open + 1
}

// Returns the folder that the path starts from, with a last slash, and the rest of the path.
fn starting_point(word: [u8], folders: Folders) -> (List<u8>, [u8]) {
  if word.is_empty() { fail PathError.empty }
  if word.has('%') { fail PathError.token }
  if word.contains(`${`) { fail PathError.variable }

  // ssh and fnmatch would take these to name different files.
  if word.has('\\') { fail PathError.backslash }
  if word.contains("[^") { fail PathError.caret }

  (first, rest) = word.cut('/')
  if first.is_empty() { return (['/'], word[1..]) }
  if first == "~" { return (concat([home(folders), "/"]), rest else []) }
  if first.starts_with("~") { fail PathError.other_user }
  (concat([folders.ssh else concat([home(folders), "/.ssh"]), "/"]), word)
}

fn home(folders: Folders) -> List<u8> {
  some(folder) = folders.home else fail PathError.no_home
  if folder.is_empty() { fail PathError.no_home }
  folder
}

// Returns the names that one part of a path stands for in a folder.
fn names_for(part: Word, folder: [u8], imagined: [CString]) -> List<CString> {
  path = path_of(folder)
  if not is_folder(path) { return [] }
  if not has_wildcard(part) { return [part] }

  var names: List<CString> = copy imagined
  for name in [".", ".."] + io.list_names(path) { names.push(system.raw_name_bytes(name)) }
  names.retain(name => part.starts_with(".") or not name.starts_with("."))

  var matching = List<CString>()
  for index, positions in Fnmatch.match_all([part], names) {
    if not positions.is_empty() { matching.push(names[index]) }
  }

  matching
}
