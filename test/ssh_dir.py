#!/usr/bin/env python3
"""Gives --ssh-dir each kind of name, on a real disk. Either the included files count, or the name
is refused."""
import itertools
import os
import subprocess
from pathlib import Path

os.makedirs("ssh/config.d")
FILES = {
    "config": "Include config.d/* ~/far\n",
    "ssh/config.d/mail": "Host mail.club\n  Port 2200\n",
    "far": "Host far\n",
    "advice": "Host tilde.club *.club\n  User newbie\n",
    "old": "Host earlier\n",
}
for name, text in FILES.items():
    Path(name).write_text(text)

os.mkfifo("pipe")
os.symlink("circle", "circle")
TARGETS = ["ssh", "gone", "config", "pipe", "circle", "/dev/null"]
for number, target in enumerate(TARGETS):
    os.symlink(target, f"link{number}")
NAMES = TARGETS + [f"link{number}" for number in range(len(TARGETS))] + ["ss?", "s" * 300]


def run(line):
    return subprocess.run(f'HOME=. "$PROGRAM" {line}', shell=True, capture_output=True, text=True, timeout=60)


wrong = []
for name, end in itertools.product(NAMES, ["", "/", "/.", "/../ssh"]):
    path = name + end
    for command, exit_code in [("explain config", 0), ("insert config advice --output old", 1)]:
        result = run(f"{command} --ssh-dir '{path}'")
        if os.path.isdir(path):
            is_right = result.returncode == exit_code and "mail.club" in result.stdout + result.stderr
        else:
            is_right = result.returncode == 2 and path in result.stderr and not result.stdout
        if not is_right:
            wrong.append((command, path, result.returncode))

assert not wrong, f"{len(wrong)} answers are wrong: {wrong[:5]}"

# The refusal doesn't land in the output, or in any of the member's files that can still be found.
for target, stream in itertools.product(["config", "far", "old"], [1, 2]):
    assert run(f"insert config advice --ssh-dir gone --output old {stream}>> {target}").returncode == 2

assert {name: Path(name).read_text() for name in FILES} == FILES
