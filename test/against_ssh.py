#!/usr/bin/env python3
"""Compares the built program with what OpenSSH itself makes of random files, by `ssh -G`."""
import os
import random
import re
import shutil
import subprocess
import sys

if not shutil.which("ssh"):
    with open(os.environ["SKIP_FILE"], "w") as skip:
        skip.write("ssh isn't installed")
    sys.exit(0)

OTHERS = ["mail.club", "work", "Tilde.club"]
SERVER = "tilde.club"
PATTERNS = OTHERS + [SERVER, "*", "*", "*.club", "?i*", "!work", "!*.club", '"w*"']
LINES = [
    "User ann", "user=bob", 'USER = "cy" # me', "Port 22", "Port\t2222", "HostName a.example",
    "IdentityFile one", "IdentityFile 'two keys'", r"IdentityFile two\ keys", "CertificateFile c",
    "LocalForward 8000 a:80", "LocalForward 8001 a:80", "DynamicForward 1080",
    "RemoteForward 9000 a:90", "SendEnv A", "SendEnv B C", "SetEnv A=1", "SetEnv B=2",
    "ProxyJump gate", "ProxyCommand nc %h %p # x", "KeepAlive no", "TCPKeepAlive yes",
]
random.seed(1)


def some_lines(low, high):
    return "".join(f"  {line}\n" for line in random.choices(LINES, k=random.randint(low, high)))


def ssh_settings(text, host):
    with open("for_ssh", "w", newline="") as file:
        file.write(text)
    lines = subprocess.check_output(["ssh", "-TG", "-F", "for_ssh", host], text=True).splitlines()
    return list(dict.fromkeys(lines))  # ssh lists a repeated SendEnv twice.


def untangle(*arguments, given=""):
    return subprocess.run([os.environ["PROGRAM"], *arguments], input=given.encode(), capture_output=True)


def lines_in_effect(host):
    report = untangle("explain", "config", host)
    assert report.returncode == 0, report
    rows = [re.split(r"  +", row.strip()) for row in report.stdout.decode().splitlines()[2:]]
    return "".join(f"{row[0]} {row[4]}\n" for row in rows if row[3] in ("wins", "adds"))


exit_codes = []
for _ in range(60):
    text = some_lines(0, 1)
    for _ in range(random.randint(0, 5)):
        text += f"# A block\nHost {' '.join(random.sample(PATTERNS, 2))}\n{some_lines(0, 5)}"
    text = text.replace("\n", random.choice(["\n", "\r\n"]))
    with open("config", "w", newline="") as file:
        file.write(text)

    # The lines that explain says are in effect mean the same to ssh as the whole file does.
    for host in [SERVER, random.choice(OTHERS)]:
        assert ssh_settings(lines_in_effect(host), host) == ssh_settings(text, host), (text, host)

    advice = f"Host {SERVER} {random.choice(['', '*.club'])}\n{some_lines(1, 3)}"
    result = untangle("insert", "config", "-", *(f"--keep={host}" for host in OTHERS), given=advice)
    exit_codes.append(result.returncode)

    # A line is overridden by another if it would make a difference at the top of the block.
    alone = set(ssh_settings(advice, SERVER))
    if any(set(ssh_settings(f"{line}\n{advice}", SERVER)) != alone for line in advice.splitlines()):
        assert result.returncode == 2 and b"is overridden by line" in result.stderr, result
        continue

    if result.returncode == 1:
        assert "*" in advice and not result.stdout, (text, advice)
        continue

    assert result.returncode == 0, result
    revised = result.stdout.decode()
    for host in OTHERS:
        assert ssh_settings(revised, host) == ssh_settings(text, host), (text, advice, host)

    # The server gets what it would if the recommendation came first, though keys may be reordered.
    ideal = f"{advice}Host *\n{text}"
    assert set(ssh_settings(revised, SERVER)) == set(ssh_settings(ideal, SERVER)), (text, advice)

assert exit_codes.count(0) >= 20 and exit_codes.count(1) >= 5, exit_codes


def route(*options):
    """Returns the hosts that ssh would jump through to reach work, the last one first."""
    command = ["ssh", "-TGv", "-F", "config", *options, "work"]
    log = subprocess.run(command, capture_output=True, text=True, check=True).stderr
    jump = re.search(r"implicit ProxyCommand from ProxyJump: (.*)", log).group(1).split()
    return [jump[-1]] + (route("-J", jump[jump.index("-J") + 1]) if "-J" in jump else [])


# However its hops are written, a wildcard can't change a host that ssh goes through.
HOPS = [
    "{}", "ann@{}", "{}:2222", "{}:ssh", "{}:", "[{}]", "ann@home@[{}]:22", "%r@{}", "ssh://{}",
    "ssh://ann@{}:22", "ssh://ann%40home@{}/", "ssh://{}.",
]
changed = []
for form in HOPS * 2:
    forms = [form] + random.sample(HOPS, random.randint(0, 2))
    random.shuffle(forms)
    hops = ",".join(hop.format(f"gate{number}.club") for number, hop in enumerate(forms))
    text = f"Host work\n  ProxyJump {hops}{random.choice(['', ' # ours', '#ours'])}\n"
    with open("config", "w") as file:
        file.write(text)

    gates = route()
    assert len(gates) == len(forms), (hops, gates)
    for gate in gates:
        result = untangle("insert", "config", "-", given=f"Host {SERVER} {gate}*\n  User newbie\n")
        assert result.returncode in (0, 1), result
        revised = result.stdout.decode() or text
        if ssh_settings(revised, gate) != ssh_settings(text, gate):
            changed.append((hops, gate))

assert not changed, f"{len(changed)} insertions change a jump host: {changed[:5]}"


def forwards_in(lines):
    """Returns the port that each forward listens on."""
    return set(re.findall(r"(?im)^(?:local|remote|dynamic)forward (\d+)", "\n".join(lines)))


# The forwards that either command shows are the ones that ssh sets up.
FORWARD_LINES = [
    "LocalForward 8000 a:80", "RemoteForward 9000 a:90", "DynamicForward 1080",
    "ClearAllForwardings yes", "ClearAllForwardings True", "ClearAllForwardings no",
]
misled = []
for _ in range(100):
    text, advice = (
        "".join(f"Host {name}\n" + "\n".join(random.sample(FORWARD_LINES, 2)) + "\n" for name in names)
        for names in (random.sample(["*", SERVER, "work"], 2), [SERVER])
    )
    with open("config", "w") as file:
        file.write(text)

    had = forwards_in(ssh_settings(text, SERVER))
    if forwards_in(lines_in_effect(SERVER).splitlines()) != had:
        misled.append(("explain", text))

    result = untangle("insert", "config", "-", given=advice)
    wanted = forwards_in(advice.splitlines())
    if advice.count("ClearAllForwardings") == 2:
        assert result.returncode == 2 and b"is overridden by line 2" in result.stderr, result
    elif wanted <= forwards_in(ssh_settings(advice + text, SERVER)):
        assert result.returncode == 0, result
        has = forwards_in(ssh_settings(result.stdout.decode(), SERVER))
        lost, gained = (re.findall(rf"(?m)^  [{mark}] (.*)", result.stderr.decode()) for mark in "-+")
        if not wanted <= has or (forwards_in(lost), forwards_in(gained)) != (had - has, has - had):
            misled.append(("differences", text, advice))
    elif result.returncode != 1 or result.stdout:
        misled.append(("not refused", text, advice))

assert not misled, f"{len(misled)} answers are wrong about forwards: {misled[:5]}"
