// Reads every file that the member's own includes, directly or through others.
import io
import ./config { Place }
import ./display
import ./include_paths { Folders, Match, PathError }
import ./includes { Files, Found }
import ./syntax { Word }

// One word of an Include line.
pub data Mention { word: Word, place: Place }

// `named` has each file that was found, even one that can't be read. `missing` has each path with
// no wildcard that names nothing.
pub data Gathered { files: Files, named: List<Match>, missing: Set<Mention> }

// This goes on past a mistake, so that all the files are known before a message could land in one.
// A path is looked up only once, so a loop ends too.
pub fn gather(text: [u8], folders: Folders) -> Gathered {
  var gathered = Gathered { files: Map(), named: [], missing: Set() }
  var mentions = mentions_in(text, none), absent = Set<Word>(), done = 0
  while done < mentions.size {
    mention = mentions[done]
    done += 1
    if not gathered.files.has(mention.word) {
      brought = look_up(mention.word, folders, edit gathered.named, edit absent)
      for found in brought {
        if found is :file(name, contents) { mentions.append(mentions_in(contents, name)) }
      }

      gathered.files[mention.word] = brought
    }

    if absent.has(mention.word) { gathered.missing.add(mention) }
  }

  gathered
}

fn mentions_in(text: [u8], file: Text?) -> List<Mention> {
  var mentions = List<Mention>(), line = 0
  for content in text.split('\n') {
    line += 1

    // Most lines can be passed over without splitting them.
    if content.trim_start().first() is not some('I' | 'i') { continue }
    directive = (syntax.parse_line(content) catch _ { none }) else continue
    if not directive.keyword.equals_no_case_ascii("Include") { continue }
    for word in directive.words { mentions.push(Mention { word, place: Place { file, line } }) }
  }

  mentions
}

fn look_up(
  word: Word,
  folders: Folders,
  edit named: List<Match>,
  edit absent: Set<Word>,
) -> List<Found> {
  matches = include_paths.find(word, folders) catch e {
    return match e {
      PathError(problem) => [:unusable(problem.message)]
      io.Error(error) => [unreadable(word, error)]
    }
  }

  if matches.is_empty() and not include_paths.has_wildcard(word) { absent.add(word) }
  var brought = List<Found>()
  for each in matches {
    {
      stat = io.stat(each.path) else continue  // The link dangles.
      if stat.kind == :folder { continue }
      named.push(each)
      brought.push(:file(display.text(each.name), io.read(each.path)))
    } catch error {
      brought.push(unreadable(each.name, error))
    }
  }

  brought
}

fn unreadable(name: [u8], error: io.Error) -> Found {
  :unusable("{display.text(name)}: {error.reason}")
}
