#!/usr/bin/env python3
"""Compares how the built program and OpenSSH follow Include lines, on a real disk."""
import os
import random
import re
import shutil
import subprocess
import sys
from pathlib import Path

if not shutil.which("ssh"):
    with open(os.environ["SKIP_FILE"], "w") as skip:
        skip.write("ssh isn't installed")
    sys.exit(0)

os.umask(0o022)  # ssh refuses an included file that others can write to.
HOME = Path("home").resolve()
SSH = HOME / ".ssh"
SERVER = "tilde.club"
OTHERS = ["mail.club", "work"]
random.seed(1)


def write(name, text):
    (SSH / name).parent.mkdir(parents=True, exist_ok=True)
    (SSH / name).write_text(text)


def run(*command, given=""):
    environment = {**os.environ, "HOME": str(HOME)}
    return subprocess.run(
        command, input=given, env=environment, capture_output=True, text=True, errors="replace"
    )


def ssh_settings(text, host):
    """Returns none if ssh refuses the file."""
    Path("for_ssh").write_text(text)
    result = run("ssh", "-TG", "-F", "for_ssh", host)
    return list(dict.fromkeys(result.stdout.splitlines())) if result.returncode == 0 else None


def explain(text, host):
    Path("config").write_text(text)
    return run(os.environ["PROGRAM"], "explain", "config", host)


def check_explain(text, host):
    """The lines that explain says are in effect mean the same to ssh as all the files do."""
    report, expected = explain(text, host), ssh_settings(text, host)
    assert report.returncode == (2 if expected is None else 0), (text, report)
    rows = [re.split(r"  +", row.strip()) for row in report.stdout.splitlines()[2:]]
    lines = "".join(f"{row[0]} {row[4]}\n" for row in rows if row[3] in ("wins", "adds"))
    assert expected is None or ssh_settings(lines, host) == expected, (text, host, report.stdout)
    return report


# Each file has a key of its own, so ssh's list of keys tells which files it read, in order.
NAMES = "d/a d/Z d/.old d/é d/\udce9 d/sub/a d/sub-2/a d/.dot/a a[b ../top ../../far/in/a ../../far/b"
for number, name in enumerate(NAMES.split()):
    write(name, f"IdentityFile key{number}\n")
write("d/two words", "IdentityFile spaced\n")
for name, target in [("d/link", "../../top"), ("d/lost", "gone"), ("out", "../../far/in"), ("o", "o")]:
    os.symlink(target, SSH / name)

for path in [
    "d/*", "d/?", "d/.*", "d/[!a]*", "d/[.]old", "d/*/a", "d/.*/a", "*/*/?", "d/a d/Z", "d//a", "./d/a",
    "d", "d/", "d/*/", "d/lost", "'d/two words'", "a[b", "~", "~/top", "~/.s*/d/a", f"'{SSH}/d/'?",
    "out/*", "out/../b", "o", "d/a ''", "d/a # d/Z", "gone*", "gone/*",
]:
    report = check_explain(f"Include {path}\n", SERVER)
    assert "warning" not in report.stderr, (path, report)

for path in ["gone", "d/a/", "d/a/b", "gone/../d/a", "d/lost/a", "~/gone", "gone["]:
    assert f"line 1: {path} doesn't exist" in check_explain(f"Include {path}\n", SERVER).stderr, path

# Both go down 16 files, and there an Include may only bring nothing.
for level in range(1, 17):
    write(f"f{level}", f"Include f{level + 1}\nIdentityFile level{level}\n")
assert check_explain("Include f1\n", SERVER).returncode == 0
write("f17", "")
assert "f16, line 1: " in check_explain("Include f1\n", SERVER).stderr

PATTERNS = OTHERS + [SERVER, "*", "*", "*.club", "!work", "!mail.*"]
LINES = [
    "User ann", "User bob", "Port 2222", "IdentityFile one", "IdentityFile two", "ProxyJump gate.club",
    "ProxyCommand nc %h %p", "DynamicForward 1080", "ClearAllForwardings yes",
]


def some_file(paths):
    kinds = [
        lambda: random.choice(LINES),
        lambda: f"Host {' '.join(random.sample(PATTERNS, 2))}",
        lambda: f"Include {' '.join(random.choices(paths, k=random.randint(1, 2)))}",
    ]
    return "".join(f"{kind()}\n" for kind in random.choices(kinds, [4, 2, 2], k=random.randint(2, 7)))


exit_codes = []
for _ in range(80):
    write("low", some_file(["gone"]))
    write("mid/a", some_file(["low"]))
    write("mid/b", some_file(["low", "mid/a"]))
    text = some_file(["mid/*", "mid/b", "~/.ssh/low"])
    for host in [SERVER, random.choice(OTHERS)]:
        report = check_explain(text, host)

    advice = f"Host {SERVER} {random.choice(['', '*.club'])}\n{random.choice(LINES[:5])}\n"
    kept = [f"--keep={host}" for host in OTHERS]
    result = run(os.environ["PROGRAM"], "insert", "config", "-", *kept, given=advice)
    exit_codes.append(result.returncode)
    if result.returncode == 1:
        assert "*" in advice and not result.stdout, (text, advice)
        continue

    assert result.returncode == 0, result
    for host in OTHERS + ["gate.club"] * ("ProxyJump" in report.stdout):
        assert ssh_settings(result.stdout, host) == ssh_settings(text, host), (text, advice, host)

    ideal = f"{advice}Host *\n{text}"
    assert set(ssh_settings(result.stdout, SERVER)) == set(ssh_settings(ideal, SERVER)), (text, advice)

assert exit_codes.count(0) >= 30 and exit_codes.count(1) >= 5, exit_codes
