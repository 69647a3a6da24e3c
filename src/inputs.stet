// Reads the files that the command line names, and those that the member's own includes.
import cli
import io
import system
import ./display
import ./failures { unreadable }
import ./include_files { Mention }
import ./include_paths { Folders }
import ./includes

// Here and below, a `name` is ready to go in a message.
pub data Input { name: Text, text: List<u8> }

pub data NamedPath { name: Text, path: Path }

// The member's file, with all that it includes.
pub data OwnFiles {
  name: Text,
  text: List<u8>,
  included: includes.Files,
  all: List<NamedPath>,   // the file itself, and then each included one, even if it can't be read
  missing: Set<Mention>,  // each path with no wildcard that names nothing
  folders: Folders,
}

// Reads standard input if there's no path.
pub fn read_file(name: Str, path: Path?) -> Input {
  text = io.reader_or_stdin(path).read_all() catch e { fail unreadable(e) }
  Input { name: if path is none { "standard input" } else { display.text(name) }, text }
}

// Fails only if the file itself can't be read. Any other mistake is found when it's parsed.
pub fn read_own_files(file: cli.File, ssh_dir: cli.File?) -> OwnFiles {
  Input { name, text } = read_file(file.text(), file.path())
  folders = Folders { home: Env.get("HOME")?.exact_bytes(), ssh: ssh_dir?.setting().exact_bytes() }
  gathered = include_files.gather(text, folders)
  all = [NamedPath { name, path: file.path() }]
    + gathered.named.map(found => NamedPath { name: display.text(found.name), path: found.path })
  OwnFiles { name, text, included: gathered.files, all, missing: gathered.missing, folders }
}
