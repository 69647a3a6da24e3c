import system { FakeDisk }

with Fs, Disk, FileInfo, FileControl = FakeDisk.new()

fn shown_trail(path: Str) -> Text {
  trail(path.bytes).map(entry => "{entry.folder.display()} {entry.name.utf8_lossy()}").join(", ")
}

test "a path that isn't a link is its own trail" {
  expect shown_trail("a") == ". a" and shown_trail("/a") == "/ a"
  expect shown_trail("gone/a") == "gone/ a" and shown_trail("gone/") == "gone/ "
}

test "a link's target starts from the link's folder, or from the root" {
  io.make_folders("/d/e")
  file_details.make_symlink("e/b", "/d/a")
  file_details.make_symlink("/gone/c", "/d/e/b")
  expect shown_trail("/d/a") == "/d/ a, /d/e/ b, /gone/ c"
}

test "a circle of links ends" {
  file_details.make_symlink("a", "a")
  expect trail("a").size == 41
}
