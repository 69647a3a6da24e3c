// Warns, on standard error, of lines that may not do what the member expects.
import io
import ./config { Block, Place }
import ./display
import ./include_files { Mention }

pub fn of_missing_files(file_name: Str, missing: Set<Mention>) {
  for path in missing {
    warn(file_name, path.place, "{display.text(path.word)} doesn't exist, so it isn't included")
  }
}

pub fn of_brackets(file_name: Str, blocks: [Block]) {
  warning = "[...] is read as a set of characters here, but OpenSSH takes it literally"
  places = blocks
    .filter(block => block.patterns.any(pattern => pattern.glob.has('[')))
    .map(block => Place { file: block.file(), line: block.line })

  // Several blocks have the same Host line if it holds an Include, or its file is included twice.
  for place in Set.of(places) { warn(file_name, place, warning) }
}

fn warn(file_name: Str, place: Place, warning: Str) {
  io.print_error("untangle: warning: {display.about_line(place, file_name, warning)}")
}
