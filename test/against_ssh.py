#!/usr/bin/env python3
"""Compares the built program with what OpenSSH itself makes of random files, by `ssh -G`."""
import random
import re

from ssh_helpers import explain, insert, lines_in_effect, settings, skip_without_ssh, ssh

OTHERS = ["mail.club", "work", "Tilde.club"]
SERVER = "tilde.club"
PATTERNS = OTHERS + [SERVER, "*", "*", "*.club", "?i*", "!work", "!*.club", '"w*"']
LINES = [
    "User ann", "user=bob", 'USER = "cy" # me', "Port 22", "Port\t2222", "HostName a.example",
    "IdentityFile one", "IdentityFile 'two keys'", r"IdentityFile two\ keys", "CertificateFile c",
    "LocalForward 8000 a:80", "LocalForward 8001 a:80", "DynamicForward 1080",
    "RemoteForward 9000 a:90", "SendEnv A", "SendEnv B C", "SetEnv A=1", "SetEnv B=2",
    "ProxyJump gate", "ProxyCommand nc %h %p # x", "KeepAlive no", "TCPKeepAlive yes",
]
HOPS = [
    "{}", "ann@{}", "{}:2222", "{}:ssh", "{}:", "[{}]", "ann@home@[{}]:22", "%r@{}", "ssh://{}",
    "ssh://ann@{}:22", "ssh://ann%40home@{}/", "ssh://{}.",
]
FORWARD_LINES = [
    "LocalForward 8000 a:80", "RemoteForward 9000 a:90", "DynamicForward 1080",
    "ClearAllForwardings yes", "ClearAllForwardings True", "ClearAllForwardings no",
]


def some_lines(low, high):
    return "".join(f"  {line}\n" for line in random.choices(LINES, k=random.randint(low, high)))


def check_random_files():
    """Both commands agree with ssh, and a revision changes only the server."""
    exit_codes = []
    for _ in range(60):
        text = some_lines(0, 1)
        for _ in range(random.randint(0, 5)):
            text += f"# A block\nHost {' '.join(random.sample(PATTERNS, 2))}\n{some_lines(0, 5)}"
        text = text.replace("\n", random.choice(["\n", "\r\n"]))

        # The lines that explain says are in effect mean the same to ssh as the whole file does.
        for host in [SERVER, random.choice(OTHERS)]:
            lines = lines_in_effect(explain(text, host))
            assert settings(lines, host) == settings(text, host), (text, host)

        advice = f"Host {SERVER} {random.choice(['', '*.club'])}\n{some_lines(1, 3)}"
        result = insert(text, advice, keep=OTHERS)
        exit_codes.append(result.returncode)

        # A line is overridden by another if it would make a difference at the top of the block.
        alone = set(settings(advice, SERVER))
        if any(set(settings(f"{line}\n{advice}", SERVER)) != alone for line in advice.splitlines()):
            assert result.returncode == 2 and "is overridden by line" in result.stderr, result
            continue

        if result.returncode == 1:
            assert "*" in advice and not result.stdout, (text, advice)
            continue

        assert result.returncode == 0, result
        revised = result.stdout
        for host in OTHERS:
            assert settings(revised, host) == settings(text, host), (text, advice, host)

        # The server gets what it would if the recommendation came first, though keys may be reordered.
        ideal = f"{advice}Host *\n{text}"
        assert set(settings(revised, SERVER)) == set(settings(ideal, SERVER)), (text, advice)

    assert exit_codes.count(0) >= 20 and exit_codes.count(1) >= 5, exit_codes


def route(text, *options):
    """Returns the hosts that ssh would jump through to reach work, the last one first."""
    result = ssh(text, "-v", *options, "work")
    assert result.returncode == 0, result
    jump = re.search(r"implicit ProxyCommand from ProxyJump: (.*)", result.stderr).group(1).split()
    return [jump[-1]] + (route(text, "-J", jump[jump.index("-J") + 1]) if "-J" in jump else [])


def check_jump_hosts():
    """However its hops are written, a wildcard can't change a host that ssh goes through."""
    changed = []
    for form in HOPS * 2:
        forms = [form] + random.sample(HOPS, random.randint(0, 2))
        random.shuffle(forms)
        hops = ",".join(hop.format(f"gate{number}.club") for number, hop in enumerate(forms))
        text = f"Host work\n  ProxyJump {hops}{random.choice(['', ' # ours', '#ours'])}\n"

        gates = route(text)
        assert len(gates) == len(forms), (hops, gates)
        for gate in gates:
            result = insert(text, f"Host {SERVER} {gate}*\n  User newbie\n")
            assert result.returncode in (0, 1), result
            revised = result.stdout or text
            if settings(revised, gate) != settings(text, gate):
                changed.append((hops, gate))

    assert not changed, f"{len(changed)} insertions change a jump host: {changed[:5]}"


def forwards_in(lines):
    """Returns the port that each forward listens on."""
    return set(re.findall(r"(?im)^(?:local|remote|dynamic)forward (\d+)", "\n".join(lines)))


def check_forwards():
    """The forwards that either command shows are the ones that ssh sets up."""
    misled = []
    for _ in range(100):
        text, advice = (
            "".join(f"Host {name}\n" + "\n".join(random.sample(FORWARD_LINES, 2)) + "\n" for name in names)
            for names in (random.sample(["*", SERVER, "work"], 2), [SERVER])
        )

        had = forwards_in(settings(text, SERVER))
        if forwards_in(lines_in_effect(explain(text, SERVER)).splitlines()) != had:
            misled.append(("explain", text))

        result = insert(text, advice)
        wanted = forwards_in(advice.splitlines())
        if advice.count("ClearAllForwardings") == 2:
            assert result.returncode == 2 and "is overridden by line 2" in result.stderr, result
        elif wanted <= forwards_in(settings(advice + text, SERVER)):
            assert result.returncode == 0, result
            has = forwards_in(settings(result.stdout, SERVER))
            lost, gained = (re.findall(rf"(?m)^  [{mark}] (.*)", result.stderr) for mark in "-+")
            if not wanted <= has or (forwards_in(lost), forwards_in(gained)) != (had - has, has - had):
                misled.append(("differences", text, advice))
        elif result.returncode != 1 or result.stdout:
            misled.append(("not refused", text, advice))

    assert not misled, f"{len(misled)} answers are wrong about forwards: {misled[:5]}"


skip_without_ssh()
random.seed(1)
check_random_files()
check_jump_hosts()
check_forwards()
