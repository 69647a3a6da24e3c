#!/usr/bin/env python3
"""Recommends good, damaged and misplaced values for every keyword. Whatever insert accepts with
no warning, ssh has to read, since one line that it can't read stops it for every host. Nor
may it change what ssh makes of another listed host."""
import functools
import os
import random
import re
from concurrent.futures import ThreadPoolExecutor
from pathlib import Path

from ssh_helpers import insert, settings_or_none, skip_without_ssh, ssh

# The names come from the source, so that a new keyword is tried without being added here.
SOURCE = (Path(__file__).parent.parent / "src/keywords.stet").read_text()
KEYWORDS = re.search(r'current_names = """(.*?)"""', SOURCE, re.S).group(1).split()

# Values that ssh_config(5) allows, with a bar between them.
GOOD = {
    "AddKeysToAgent": "yes|No|true|false|ask|confirm|1h|confirm 1h30m",
    "AddressFamily": "any|inet|INET6",
    "CanonicalDomains": "none|example.org a-b_c.example.",
    "CanonicalizeHostname": "no|False",
    "CanonicalizeMaxDots ConnectionAttempts NumberOfPasswordPrompts": "3",
    "CanonicalizePermittedCNAMEs": "none|*|*.a.org:*.b.org,*.c.org a:b",
    "Compression": "yes|NO",
    "ConnectTimeout ForwardX11Timeout": "0|20m",
    "ControlMaster": "yes|no|true|false|ask|auto|autoask",
    "ControlPersist": "yes|no|true|false|0|10m",
    "DynamicForward": "1080|*:1080|:1080|[::1]:65535|/tmp/socks",
    "EscapeChar": "none|~|^]|^a",
    "FingerprintHash": "md5|sha1|SHA256|sha384|sha512",
    "ForwardAgent IdentityAgent": "yes|none|~/agent|$MY_SOCKET2",
    "GlobalKnownHostsFile LogVerbose UserKnownHostsFile": "none|a b",
    "IdentitiesOnly": "yes|no|True|false",
    "IPQoS": "af11 af12|af13 af21|af22 af23|af31 af32|af33 af41|af42 af43|cs0 cs1|cs2 cs3|cs4 cs5"
    "|cs6 cs7|ef le|lowdelay throughput|reliability|none|0 255|0x10",
    "LocalForward": "8080 localhost:80|*:1 [::1]:65535|[::1]:1 /run/a|/tmp/a a:1|/tmp/a /run/b",
    "LogLevel": "QUIET|FATAL|ERROR|info|VERBOSE|DEBUG|DEBUG1|DEBUG2|DEBUG3",
    "PermitRemoteOpen": "any|none|a:1 [::1]:* *:80",
    "Port": "22|65535",
    "ProxyJump": "none|gate|ann@gate:2222,[::1]:22|ssh://ann@gate.org:22|gate # it's ours",
    "PubkeyAuthentication": "yes|no|true|false|unbound|host-bound",
    "RekeyLimit": "default|default none|0|16|500M|1.5g 1h|64K 30",
    "RemoteForward": "1080|0|a:0 localhost:80|9000 /run/a|/tmp/a [::1]:80|/tmp/a",
    "RequestTTY": "yes|no|true|false|force|auto",
    "RequiredRSASize ServerAliveCountMax": "2048|2147483647",
    "SendEnv": "LANG LC_*",
    "ServerAliveInterval": "60|1w2d3h4m5s|1H30|2147483647|3550w",
    "SessionType": "none|subsystem|default",
    "SetEnv": "A=1 B= 'C=a b'",
    "StrictHostKeyChecking": "yes|no|true|false|ask|off|accept-new",
    "Tunnel": "yes|no|true|false|ethernet|point-to-point",
    "TunnelDevice": "any|0|1:any|any:2",
    "UpdateHostKeys VerifyHostKeyDNS": "yes|no|true|false|ask",
}
GOOD_LINES = [
    f"{keyword} {value}"
    for keywords, values in GOOD.items() for keyword in keywords.split() for value in values.split("|")
]

# What a value may be mistaken for, and what's just past a limit.
ANYWHERE = ["a", "<value>", "1", "yes", "none a", "a:1", "$A-", "${UNSET}/a", "1 (optional)"]
PAST_LIMITS = [
    "ServerAliveCountMax 2147483648", "ServerAliveInterval 2147483648", "ServerAliveInterval 3551w",
    "ServerAliveInterval 3550w1w", "ControlPersist Yes", "DynamicForward 0", "DynamicForward 65536",
    "LocalForward 0 a:1", "LocalForward 1 a:0", "RemoteForward 1 a:0", "RekeyLimit 15", "IPQoS 256",
    "RekeyLimit 9999999999G", "RekeyLimit DEFAULT", "TunnelDevice 2147483647", "EscapeChar ^1",
    f"LocalForward 1 /{'a' * 107}", f"LocalForward 1 {'a' * 260}:1", "PermitRemoteOpen any a:1",
    "ProxyJump ssh://gate/path", "ProxyJump ssh://a%@gate", "ProxyJump ssh://[::1]",
    "ProxyJump gate/22x", "PermitRemoteOpen a/b:1", "CanonicalDomains a..b",
]

# The member's file has a line that this ssh can only read because of another.
KEYCHAIN = "IgnoreUnknown UseKeychain\nUseKeychain yes\n"

OTHER = "127.0.0.1"  # With CanonicalizePermittedCNAMEs, even ssh -G would look a name up.
SERVER = "127.0.0.2"


def damaged(line):
    keyword, value = line.split(" ", 1)
    at = random.randrange(len(value))
    extra = random.choice(" :,./@[]=-*$%#\\0x")
    return f"{keyword} " + random.choice([
        value[:at] + value[at + 1:],
        value[:at] + extra + value[at:],
        value[:at] + extra + value[at + 1:],
        value + extra,
        value.swapcase(),
        f'"{value}"',
        f"{value} {value}",
    ])


@functools.cache
def other_settings(text):
    return settings_or_none(text, OTHER)


def outcome_of(line):
    result = insert("", f"Host tilde\n  {line}\n")
    if result.returncode == 2:
        return "refused"
    assert result.returncode == 0, result
    if "it will stop for every host" in result.stderr:
        return "warned"
    return "fine" if other_settings(result.stdout) else "fatal"


def recommend_every_line():
    """Returns the outcome of each good, damaged and misplaced value."""
    lines = GOOD_LINES + PAST_LIMITS + [damaged(line) for line in GOOD_LINES * 6]
    lines += [f"{keyword} {value}" for keyword in KEYWORDS for value in ANYWHERE]
    lines += [f"{keyword} 1 ${{UNSET}}/a" for keyword in ("LocalForward", "RemoteForward")]
    with ThreadPoolExecutor(2) as pool:
        return dict(zip(lines, pool.map(outcome_of, lines)))


def check_good_values(outcomes):
    """A good value is accepted with no warning, and ssh reads it."""
    doubted = [line for line in GOOD_LINES if outcomes[line] != "fine"]
    assert not doubted, doubted


def check_accepted_values(outcomes):
    """ssh can read whatever is accepted with no warning."""
    fatal = [line for line, outcome in outcomes.items() if outcome == "fatal"]
    assert not fatal, f"{len(fatal)} accepted lines stop ssh for every host: {fatal[:20]}"


def breaks_own_file(text, line):
    """Whether ssh stops for the server after the insertion, though it can read either part alone."""
    block = f"Host {SERVER}\n  {line}\n"
    result = insert(text, block)
    assert result.returncode == 0, result
    can_read = [ssh(each, SERVER).returncode == 0 for each in (text, block, result.stdout)]
    assert can_read[0], text
    return can_read[1] and not can_read[2]


def check_own_file(outcomes):
    """No accepted keyword makes ssh reject a line of the member's own."""
    one_per_keyword = {line.split()[0]: line for line, outcome in outcomes.items() if outcome == "fine"}
    assert len(one_per_keyword) >= 80, len(one_per_keyword)
    breaking = [
        (heading, line)
        for heading in ("", "Host *\n") for line in one_per_keyword.values()
        if breaks_own_file(heading + KEYCHAIN, line)
    ]
    assert not breaking, f"{len(breaking)} accepted lines make ssh reject the member's own: {breaking}"


def effect_on_other(own, recommended):
    text = f"Host {OTHER}\n  {own}\n"
    if not other_settings(text):
        return "unreadable"
    result = insert(text, f"Host tilde *\n  {recommended}\n")
    if result.returncode == 1:
        return "refused"
    assert result.returncode == 0, result
    return "spared" if other_settings(result.stdout) == other_settings(text) else "changed"


def check_other_host():
    """A host with its own line for a keyword is spared, though the block's wildcard covers it."""
    pairs = [
        (f"{keyword} {own}", f"{keyword} {recommended}")
        for keywords, values in GOOD.items() for keyword in keywords.split()
        for own in {"none", *values.split("|")} for recommended in values.split("|")
    ]
    with ThreadPoolExecutor(2) as pool:
        effects = list(pool.map(lambda pair: effect_on_other(*pair), pairs))

    changed = sorted(pair for pair, effect in zip(pairs, effects) if effect == "changed")
    assert not changed, f"{len(changed)} accepted lines change another host: {changed[:20]}"
    assert effects.count("spared") >= 700, effects.count("spared")


skip_without_ssh()
random.seed(int(os.environ.get("SEED", 1)))
all_outcomes = recommend_every_line()
check_good_values(all_outcomes)
check_accepted_values(all_outcomes)
check_own_file(all_outcomes)
check_other_host()
