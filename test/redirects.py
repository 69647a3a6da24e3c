#!/usr/bin/env python3
"""Redirects each command's output onto the configuration, in each way and by each name. The file
has to end up just as the shell alone would leave it."""
import itertools
import os
import subprocess
from pathlib import Path

CONFIG = Path("config")
CONFIG.touch()
os.link("config", "hard")
os.symlink("config", "soft")
os.symlink(".", "here")
Path("advice").write_text("Host tilde\n  User newbie\n")

# Between them, these lead to a report, a revision, no revision, a warning and an error.
TEXTS = ["", "Host tilde w[12]\n  User ann\n", "Host tilde\n  User newbie\n", "Match all\n"]
COMMANDS = ["explain {}", "explain {} tilde", "insert {} advice", "insert {} - < advice"]
REDIRECTS = ["> {}", ">> {}", "1<> {}", "2> {}", "2>> {}", "> {} 2>&1", ">> {} 2>&1"]
NAMES = [("config", name) for name in ("config", "hard", "soft", "here/config")] + [("soft", "hard")]


def run(text, line):
    CONFIG.write_text(text)
    result = subprocess.run(line, shell=True, capture_output=True, text=True)
    return result, CONFIG.read_text()


written = []
wrong = []
for text, command, redirect, (name, target) in itertools.product(TEXTS, COMMANDS, REDIRECTS, NAMES):
    line = f'"$PROGRAM" {command.format(name)} {redirect.format(target)}'
    _, left_by_shell = run(text, f": {redirect.format(target)}")
    result, left = run(text, line)
    if left != left_by_shell:
        written.append(line)

    # There's a message unless standard error is the file too.
    has_message = "2>" not in redirect
    if (
        result.returncode != 2
        or result.stdout
        or ("redirect to a new file" in result.stderr) != has_message
        or ("may just have emptied it" in result.stderr) != (has_message and not left)
    ):
        wrong.append((line, result.returncode, result.stderr))

assert not written, f"{len(written)} commands write to the configuration: {written[:5]}"
assert not wrong, wrong[:5]

# Another file is fine even if it's a copy, and so is a device.
for line in ["config advice > copy", "config advice >> copy 2>&1", "/dev/null advice > /dev/null"]:
    for text in TEXTS[:2]:
        Path("copy").write_text(text)
        result, left = run(text, f'"$PROGRAM" insert {line}')
        assert result.returncode == 0 and left == text, (line, result)

# An included file is refused in the same way, whatever else there is to report about the others.
os.mkdir("d")
os.symlink("../config", "d/link")
os.symlink("circle", "d/circle")
Path("middle").write_text("Host nobody\n  Include config\n")
Path("bad").write_text("Match all\n")
INCLUDERS = [
    "Include config", "Include middle", "Host w[12]\nInclude gone d/l*", "Include d/*",
    "Include bad ~ann config", "Match all\nInclude '\nInclude config", "Include own hard",
]
for own, command, redirect in itertools.product(INCLUDERS, ["explain own", "insert own advice"], REDIRECTS):
    Path("own").write_text(own)
    line = f'"$PROGRAM" {command} --ssh-dir . {redirect.format("config")}'
    _, left_by_shell = run(TEXTS[1], f": {redirect.format('config')}")
    result, left = run(TEXTS[1], line)
    has_message = "2>" not in redirect
    assert left == left_by_shell and result.returncode == 2 and not result.stdout, (own, result)
    assert ("redirect to a new file" in result.stderr) == has_message, (own, result)
    assert ("may just have emptied it" in result.stderr) == (has_message and not left), (own, result)

# The message about one file mustn't land in another.
Path("own").write_text("Include middle")
for target in ["own", "middle"]:
    result, left = run("", f'"$PROGRAM" explain own --ssh-dir . >> {target} 2>> config')
    assert result.returncode == 2 and not left, (target, left)

# The shell makes this file before the wildcard is filled in.
Path("own").write_text("Include new*")
result, _ = run("", '"$PROGRAM" explain own a --ssh-dir . > newer')
assert result.returncode == 2 and "standard output is newer itself" in result.stderr, result
