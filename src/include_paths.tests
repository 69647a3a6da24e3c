import file_details
import system { FakeDisk }

fn home_disk() -> FakeDisk {
  var disk = FakeDisk.new()
  for name in "a b Z .old a[b d/x d/.y d-2/x .d/x".words() { disk.files["/h/.ssh/{name}"] = [] }
  for path in ["/h/top", "/etc/shared", "o[1]/a", "o1/b"] { disk.files[path] = [] }
  disk
}

with Fs, Disk, FileInfo, FileControl = home_disk()

const at_home = Folders { home: "/h".bytes, ssh: none }

fn found(word: Str, folders: Folders = at_home) -> Text {
  find(word.bytes, folders).map(each => each.name.utf8_lossy()).join(" ")
}

test "a path starts from ~/.ssh, the home folder or the root, and keeps its spelling" {
  word = each("a", "./a", "d//x", "../top", "~/top", "~/.ssh/.old", "~", "/etc/shared", "a[b")
  expect found(word) == word
  expect found("~/t*") == "~/top" and found("/e*/*") == "/etc/shared"
}

test "--ssh-dir moves only relative paths, and isn't a pattern" {
  folders = Folders { ..at_home, ssh: "o[1]".bytes }
  expect found("*", folders) == "a" and found("~/top", folders) == "~/top"
}

test "wildcards work in any part, and the matches are in the byte order of whole paths" {
  expect found("?") == "Z a b d"
  expect found("[!a-c]") == "Z d"
  expect found("*/x") == "d-2/x d/x"
}

test "only a dot matches a name's leading dot" {
  expect found(each("*old", "?old", "[.]old", "[!a]old", "d/*y", "?d/x")) == ""
  expect found(".o*") == ".old" and found(".*/x") == ".d/x" and found(".*/top") == "../top"
}

test "a path may name nothing" {
  expect found(each("gone", "gone/*", "a/*", "a/b", "a/", "a/.", "a/../b", "d/gone*")) == ""
}

test "a link is followed on the way, and found even if it dangles" {
  file_details.make_symlink("/etc", "/h/.ssh/linked")
  file_details.make_symlink("/gone", "/h/.ssh/lost")
  file_details.make_symlink("loop", "/h/.ssh/loop")
  expect found("l*/*") == "linked/shared" and found("lost") == "lost"
}

test "a name needn't be UTF-8" {
  Fs.files["/h/.ssh/{system.decode_file_name(['c', 0xe9])}"] = []
  expect find("c?".bytes, at_home).map(each => each.name) == [['c', 0xe9]]
}

test "paths that are refused" {
  expect found("") fails :empty
  expect found(each("~ann", "~ann/a", "~*")) fails :other_user
  expect found(each("%d/a", "/a%")) fails :token
  expect found(`/${HOME}/a`) fails :variable
  expect found(each(`a\b`, `/\*`, `~/a\`)) fails :backslash
  expect found(each("[^a]", "/a[^", "gone/[^a]/b")) fails :caret
  expect found(each("a~", "d/~a", "$HOME", "^a", "[x^]", "[/^")) == ""
}

test "the folder that a path starts from may have what the path may not" {
  Fs.files[`/[^\/a`] = []
  expect found("*", Folders { ..at_home, ssh: `/[^\`.bytes }) == "a"
  expect found("~/*", Folders { home: `/[^\`.bytes, ssh: none }) == "~/a"
}

test "$HOME is needed only by a path that starts from it" {
  homeless = Folders { home: each(none, List<u8>()), ssh: none }
  expect found(each("a", "~/top"), homeless) fails :no_home
  expect found("/h/top", homeless) == "/h/top"
  expect found("b", Folders { ..homeless, ssh: "o1".bytes }) == "b"
}

test "a word would find a new file just when it finds it once it's there" {
  file_details.make_symlink("d/new", "/h/.ssh/lost")
  file_details.make_symlink("../lost", "/h/.ssh/d-2/chain")
  file_details.make_symlink("a/new", "/h/.ssh/broken")
  file_details.make_symlink("/etc", "/h/.ssh/linked")
  word = each(
    "new",
    "*",
    "n?w",
    ".*",
    "d/*",
    "d/.*",
    "*/new",
    "*/*",
    "d-2/*",
    "lost",
    "linked/*",
    "~/*",
    "~",
    "/e*/[n]ew",
    "new/",
    "new/a",
    "d/../new",
    "gone/../new",
    "New",
  )
  (folder, name) = (each("/h/.ssh", "/h/.ssh/d", "/h", "/etc"), each("new", ".new"))
  expected = would_find(word.bytes, at_home, Entry { folder: path_of(folder), name: name.bytes })

  new = path_of("{folder}/{name}")
  io.save(new, "")
  expect expected == find(word.bytes, at_home).any(each => {
    io.stat(each.path) is not none and io.is_same_file(each.path, new)
  })
}

expect ["*", "a?", "d/[ab]", "[]]"].all(word => has_wildcard(word))
expect not ["a", "a[", "a[]", "][", "[a/b]"].any(word => has_wildcard(word))
