#!/usr/bin/env python3
"""Tries --output on a real disk, with links, modes, devices and writes that fail."""
import os
import stat
import subprocess
from pathlib import Path

OWN = b"# caf\xe9\r\nInclude d/*\nHost *\n  User ann\n"
Path("config").write_bytes(OWN)
Path("advice").write_text("Host tilde\n  User newbie\n")
os.mkdir("d")
Path("d/work").write_text("Host work\n")
os.mkdir("sub")


def insert(rest, setup=""):
    line = f'{setup}\n"$PROGRAM" insert config advice --ssh-dir . {rest}'
    return subprocess.run(line, shell=True, capture_output=True, timeout=60)


def everything():
    """Each name below this folder, with its mode and its bytes or its link's target."""
    def contents(path):
        return os.readlink(path) if path.is_symlink() else path.is_file() and path.read_bytes()

    return {str(path): (path.lstat().st_mode, contents(path)) for path in Path().rglob("*")}


def expect_saved(name, target, setup=""):
    expected = {**everything(), target: (stat.S_IFREG | 0o600, PRINTED.stdout)}
    result = insert(f"--output {name}", setup)
    assert (result.returncode, result.stdout, result.stderr) == (0, b"", PRINTED.stderr), result
    assert everything() == expected, (name, setup)


def expect_failure(rest, exit_code, message, setup=""):
    before = everything()
    result = insert(f"--output {rest}", setup)
    assert result.returncode == exit_code and not result.stdout, result
    assert message.encode() in result.stderr if message else not result.stderr, result
    assert everything() == before, rest


before = everything()
PRINTED = insert("")
assert PRINTED.returncode == 0 and insert("--output -").stdout == PRINTED.stdout
assert everything() == before

for umask in ["000", "022", "277", "777"]:
    expect_saved(f"new{umask}", f"new{umask}", f"umask {umask}")
    for mode in [0o666, 0o400, 0o4755]:
        Path("old").write_bytes(OWN * 2)
        os.chmod("old", mode)
        expect_saved("old", "old", f"umask {umask}")

# A link stays, and its target starts from its own folder, whether or not it exists yet.
os.symlink("target", "sub/link")
os.symlink("sub/link", "chain")
expect_saved("chain", "sub/target")
Path("sub/target").write_text("old")
expect_saved("chain", "sub/target")
os.symlink("../above", "sub/up")
for name in ["sub/./up", "./sub/./../above", '"/dev/..$PWD/above"']:
    expect_saved(name, "above")
    os.chmod("above", 0o644)

expect_saved("\"$(printf 'caf\\351')\"", "caf\udce9")

os.mkfifo("pipe")
os.symlink("/dev/null", "null")
os.symlink("circle", "circle")
expect_failure("''", 2, "empty")
expect_failure("sub", 2, "names a folder")
expect_failure("circle", 2, "circle")
for name in ["pipe", "null", "/dev/full", "/dev/stdout", "/dev/stderr"]:
    expect_failure(name, 2, f"{name} isn't an ordinary file")

# These stand for an ordinary file, which couldn't be replaced whole or made private through them.
os.symlink("/dev/stdout", "stdout")
os.symlink("/dev", "devices")
Path("log").write_text("kept")
for name in ["/dev/stdout", "stdout", "devices/stdout", "/dev/fd/3", "/proc/self/fd/1", "/dev/stdin"]:
    expect_failure(f"{name} < log >> log 3>> log", 2, f"{name} isn't an ordinary file")

os.symlink("gone/", "slash")
expect_failure("slash", 2, "names a folder")

# The member's files are refused by any name.
os.symlink(".", "here")
for number, own in enumerate(["config", "d/work"]):
    os.link(own, f"hard{number}")
    os.symlink(own, f"soft{number}")
    for name in [own, f"hard{number}", f"soft{number}", f"here/{own}", f'"$PWD/{own}"']:
        expect_failure(name, 2, f"is {own} itself")

    # Nor may a message about the output land in one.
    for name in ["sub", "circle", "config"]:
        expect_failure(f"{name} 2>> {own}", 2, "")

# So is a file that would be included once it was there.
os.symlink("../later", "d/dangling")
os.symlink("d/new", "inward")
for name in ["d/new", "here/d/new", "inward", "d/dangling", "later", "sub/../later"]:
    expect_failure(name, 2, "would be read by Include d/*")

expect_saved("d/.hidden", "d/.hidden")

expect_failure("old 2>> old", 2, "")
expect_failure("old --keep tilde 2>> old", 2, "")

expect_failure("old/new", 3, "can't save old/new: ")
os.symlink("gone/new", "lost")
for name in ["gone/new", "lost"]:
    expect_failure(name, 3, f"can't save {name}: no such file or folder")

assert insert("--output fresh 2> /dev/full").returncode == 3
assert Path("fresh").read_bytes() == PRINTED.stdout

# The write stops part of the way through. The sandbox for fnmatch can't start under a small limit.
Path("config").write_bytes(OWN + (b"#" * 999 + b"\n") * 3000)
for name in ["old", "large", "chain"]:
    expect_failure(name, 3, f"can't save {name}: it's too large", "ulimit -f 2048")
