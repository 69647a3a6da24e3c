"""What the *against_ssh.py scripts share: running OpenSSH and the built program on a file's text."""
import os
import re
import shutil
import subprocess
import sys
import threading
from collections import namedtuple
from pathlib import Path

Row = namedtuple("Row", "setting line block effect value")


def skip_without_ssh():
    if not shutil.which("ssh"):
        Path(os.environ["SKIP_FILE"]).write_text("ssh isn't installed")
        sys.exit(0)


def saved(text):
    """Returns the name of a file that has the text, until this thread saves another."""
    name = f"{threading.get_ident()}.config"
    Path(name).write_bytes(text.encode())
    return name


def run(*command, given=""):
    # With text=True, CR LF would be turned into LF.
    result = subprocess.run(command, input=given.encode(), capture_output=True)
    result.stdout, result.stderr = result.stdout.decode(), result.stderr.decode()
    return result


def ssh(text, *arguments):
    return run("ssh", "-G", "-F", saved(text), *arguments)


def settings_or_none(text, host):
    """Returns none if ssh refuses the file."""
    result = ssh(text, host)
    lines = list(dict.fromkeys(result.stdout.splitlines()))  # ssh lists a repeated SendEnv twice.
    return lines if result.returncode == 0 else None


def settings(text, host):
    lines = settings_or_none(text, host)
    assert lines is not None, (text, ssh(text, host).stderr)
    return lines


def untangle(*arguments, given=""):
    return run(os.environ["PROGRAM"], *arguments, given=given)


def explain(text, *hosts):
    return untangle("explain", saved(text), *hosts)


def insert(text, block, keep=()):
    return untangle("insert", saved(text), "-", *(f"--keep={host}" for host in keep), given=block)


def rows(report):
    """Splits the table that explain printed for one host."""
    assert report.returncode == 0, report
    lines = report.stdout.splitlines()[2:]
    return [Row(*re.split(r"  +", line.strip(), maxsplit=4)) for line in lines]


def lines_in_effect(report):
    return "".join(f"{row.setting} {row.value}\n" for row in rows(report) if row.effect in ("wins", "adds"))
