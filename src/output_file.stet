// Checks and saves the file that --output names.
import cli
import io
import unix { ProcessControl }

pub table Unusable | message: Str {
  folder           | "names a folder"
  special          | "isn't an ordinary file"
  bad_name         | "is too long a name, or leads through links in a circle"
}

// Fails with an io.Error if there's no telling what the name stands for.
pub fn check(file: cli.File) {
  stat = io.stat(file.path()) catch io.Error { reason: :invalid, .. } { fail Unusable.bad_name }
  if stat?.kind == :folder or names_folder(file.text()) { fail Unusable.folder }
  if stat is some(found) and found.kind != :file { fail Unusable.special }
}

fn names_folder(path: Str) -> Bool { path.split('/').last() is some("" | "." | "..") }

// Writes all of the file or none of it, with mode 0600.
pub fn save(file: cli.File, contents: [u8]) {
  // save_private leaves out any of the owner's own rights that the umask has.
  _ = ProcessControl.umask(0o077)
  io.save_private(file.path(), contents)
}
