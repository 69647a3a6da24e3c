// Checks and saves the file that --output names.
import cli
import io
import unix { ProcessControl }
import ./raw_paths { Entry, is_folder }

pub table Unusable | message: Str {
  folder           | "names a folder"
  special          | "isn't an ordinary file"
  bad_name         | "is too long a name, or leads through links in a circle"
}

// Fails with an io.Error if there's no telling what the name stands for.
pub fn check(file: cli.File) {
  stat = io.stat(file.path()) catch io.Error { reason: :invalid, .. } { fail Unusable.bad_name }
  if stat?.kind == :folder { fail Unusable.folder }
  if stat is some(found) and found.kind != :file { fail Unusable.special }
  for entry in trail(file) {
    if entry.name.is_empty() or entry.name == "." or entry.name == ".." { fail Unusable.folder }
    if is_folder(entry.folder) and is_system_folder(io.real_path(entry.folder)) {
      fail Unusable.special
    }
  }
}

// Returns where the file would be saved.
pub fn destination(file: cli.File) -> Entry {
  trail(file).last() else panic("a trail starts with the path itself")
}

fn trail(file: cli.File) -> List<Entry> { raw_paths.trail(file.setting().exact_bytes()) }

// A name there can pass for an ordinary file, as /dev/stdout does after `>`. But a save would write
// to it in place, and leave its mode.
fn is_system_folder(real_path: Str) -> Bool {
  path = "{real_path}/"
  ["/dev/", "/proc/", "/sys/"].any(top => path.starts_with(top))
    and not path.starts_with("/dev/shm/")
}

expect ["/dev", "/proc/1/fd", "/sys", "/dev/shm2"].all(path => is_system_folder(path))

expect not ["/", "/devel", "/home/dev", "/dev/shm", "/dev/shm/a"].any(
  path => is_system_folder(path)
)

// Writes all of the file or none of it, with mode 0600.
pub fn save(file: cli.File, contents: [u8]) {
  claim never uses files except [files.read, io.save_private]
  claim before io.save_private(path, data) { path.bytes == file.path().bytes and data == contents }
  claim io.save_private.calls.size <= 1
  claim if succeeds { io.save_private returned _ }

  // save_private would report a link into a missing folder as denied.
  if not is_folder(destination(file).folder) { fail io.error(file.path(), :missing) }

  // It also leaves out any of the owner's own rights that the umask has.
  _ = ProcessControl.umask(0o077)
  io.save_private(file.path(), contents)
}
