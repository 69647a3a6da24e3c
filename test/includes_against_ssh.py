#!/usr/bin/env python3
"""Compares how the built program and OpenSSH follow Include lines, on a real disk."""
import os
import random
from pathlib import Path

from ssh_helpers import explain, insert, lines_in_effect, settings, settings_or_none, skip_without_ssh

HOME = Path("home").resolve()
SSH = HOME / ".ssh"
SERVER = "tilde.club"
OTHERS = ["mail.club", "work"]
PATTERNS = OTHERS + [SERVER, "*", "*", "*.club", "!work", "!mail.*"]
LINES = [
    "User ann", "User bob", "Port 2222", "IdentityFile one", "IdentityFile two", "ProxyJump gate.club",
    "ProxyCommand nc %h %p", "DynamicForward 1080", "ClearAllForwardings yes",
]


def write(name, text):
    (SSH / name).parent.mkdir(parents=True, exist_ok=True)
    (SSH / name).write_text(text)


def compare_explain(text, host):
    """The lines that explain says are in effect mean the same to ssh as all the files do."""
    report, expected = explain(text, host), settings_or_none(text, host)
    assert report.returncode == (2 if expected is None else 0), (text, report)
    if expected is not None:
        assert settings(lines_in_effect(report), host) == expected, (text, host, report.stdout)
    return report


def check_paths():
    """Each kind of path brings the files that ssh reads, and only a missing one gets a warning."""
    # Each file has a key of its own, so ssh's list of keys tells which files it read, in order.
    names = "d/a d/Z d/.old d/é d/\udce9 d/sub/a d/sub-2/a d/.dot/a a[b ../top ../../far/in/a ../../far/b"
    for number, name in enumerate(names.split()):
        write(name, f"IdentityFile key{number}\n")
    write("d/two words", "IdentityFile spaced\n")
    for name, target in [("d/link", "../../top"), ("d/lost", "gone"), ("out", "../../far/in"), ("o", "o")]:
        os.symlink(target, SSH / name)

    for path in [
        "d/*", "d/?", "d/.*", "d/[!a]*", "d/[.]old", "d/*/a", "d/.*/a", "*/*/?", "d/a d/Z", "d//a", "./d/a",
        "d", "d/", "d/*/", "d/lost", "'d/two words'", "a[b", "~", "~/top", "~/.s*/d/a", f"'{SSH}/d/'?",
        "out/*", "out/../b", "o", "d/a ''", "d/a # d/Z", "gone*", "gone/*",
    ]:
        report = compare_explain(f"Include {path}\n", SERVER)
        assert "warning" not in report.stderr, (path, report)

    for path in ["gone", "d/a/", "d/a/b", "gone/../d/a", "d/lost/a", "~/gone", "gone["]:
        assert f"line 1: {path} doesn't exist" in compare_explain(f"Include {path}\n", SERVER).stderr, path


def check_depth():
    """Both go down 16 files, and there an Include may only bring nothing."""
    for level in range(1, 17):
        write(f"f{level}", f"Include f{level + 1}\nIdentityFile level{level}\n")
    assert compare_explain("Include f1\n", SERVER).returncode == 0
    write("f17", "")
    assert "f16, line 1: " in compare_explain("Include f1\n", SERVER).stderr


def some_file(paths):
    kinds = [
        lambda: random.choice(LINES),
        lambda: f"Host {' '.join(random.sample(PATTERNS, 2))}",
        lambda: f"Include {' '.join(random.choices(paths, k=random.randint(1, 2)))}",
    ]
    return "".join(f"{kind()}\n" for kind in random.choices(kinds, [4, 2, 2], k=random.randint(2, 7)))


def check_random_files():
    """Both commands agree with ssh, and a revision changes only the server."""
    exit_codes = []
    for _ in range(80):
        write("low", some_file(["gone"]))
        write("mid/a", some_file(["low"]))
        write("mid/b", some_file(["low", "mid/a"]))
        text = some_file(["mid/*", "mid/b", "~/.ssh/low"])
        for host in [SERVER, random.choice(OTHERS)]:
            report = compare_explain(text, host)

        advice = f"Host {SERVER} {random.choice(['', '*.club'])}\n{random.choice(LINES[:5])}\n"
        result = insert(text, advice, keep=OTHERS)
        exit_codes.append(result.returncode)
        if result.returncode == 1:
            assert "*" in advice and not result.stdout, (text, advice)
            continue

        assert result.returncode == 0, result
        for host in OTHERS + ["gate.club"] * ("ProxyJump" in report.stdout):
            # ssh refuses gate.club if the files have it jump through itself.
            before, after = settings_or_none(text, host), settings_or_none(result.stdout, host)
            assert after == before, (text, advice, host)

        ideal = f"{advice}Host *\n{text}"
        assert set(settings(result.stdout, SERVER)) == set(settings(ideal, SERVER)), (text, advice)

    assert exit_codes.count(0) >= 30 and exit_codes.count(1) >= 5, exit_codes


skip_without_ssh()
os.umask(0o022)  # ssh refuses an included file that others can write to.
os.environ["HOME"] = str(HOME)
random.seed(1)
check_paths()
check_depth()
check_random_files()
