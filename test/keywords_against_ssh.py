#!/usr/bin/env python3
"""Asks OpenSSH how each keyword behaves, by `ssh -G`, and expects the built program to agree."""
import functools
import os
import random
import re
import shlex
import shutil
import subprocess
import sys

if not shutil.which("ssh"):
    with open(os.environ["SKIP_FILE"], "w") as skip:
        skip.write("ssh isn't installed")
    sys.exit(0)

HOST = "127.0.0.1"  # With CanonicalizePermittedCNAMEs, even ssh -G would look a name up.

FLAGS = """
    BatchMode CanonicalizeFallbackLocal CheckHostIP ClearAllForwardings Compression
    EnableEscapeCommandline EnableSSHKeysign ExitOnForwardFailure ForkAfterAuthentication ForwardX11
    ForwardX11Trusted GatewayPorts GSSAPIAuthentication GSSAPIDelegateCredentials GSSAPIKeyExchange
    GSSAPIRenewalForcesRekey GSSAPITrustDns HashKnownHosts HostbasedAuthentication IdentitiesOnly
    KbdInteractiveAuthentication NoHostAuthenticationForLocalhost PasswordAuthentication
    PermitLocalCommand ProxyUseFdpass StdinNull StreamLocalBindUnlink TCPKeepAlive VisualHostKey"""

# Two different values, and the keywords that take them.
GROUPS = {
    ("yes", "no"): FLAGS + """
        AddKeysToAgent ControlMaster ForwardAgent PubkeyAuthentication RequestTTY
        StrictHostKeyChecking Tunnel UpdateHostKeys VerifyHostKeyDNS""",
    ("2001", "2002"): """
        CanonicalizeMaxDots ConnectionAttempts ConnectTimeout ControlPersist DynamicForward
        ForwardX11Timeout NumberOfPasswordPrompts Port RekeyLimit RequiredRSASize
        ServerAliveCountMax ServerAliveInterval TunnelDevice""",
    ("a", "b"): """
        BindAddress BindInterface CanonicalDomains CertificateFile ControlPath EscapeChar
        GlobalKnownHostsFile HostKeyAlias HostName IdentityAgent IdentityFile IgnoreUnknown
        KbdInteractiveDevices KnownHostsCommand LocalCommand LogVerbose PKCS11Provider
        PreferredAuthentications ProxyCommand ProxyJump RemoteCommand RevokedHostKeys
        SecurityKeyProvider SendEnv User UserKnownHostsFile XAuthLocation""",
    ("ssh-ed25519", "rsa-sha2-512"): """
        CASignatureAlgorithms HostbasedAcceptedAlgorithms HostKeyAlgorithms
        PubkeyAcceptedAlgorithms""",
    ("1 a:1", "2 a:2"): "LocalForward RemoteForward",
    ("a:1", "a:2"): "CanonicalizePermittedCNAMEs PermitRemoteOpen",
    ("inet", "inet6"): "AddressFamily",
    ("aes128-ctr", "aes256-ctr"): "Ciphers",
    ("md5", "sha256"): "FingerprintHash",
    ("af11", "af12"): "IPQoS",
    ("curve25519-sha256", "ecdh-sha2-nistp256"): "KexAlgorithms",
    ("ERROR", "INFO"): "LogLevel",
    ("hmac-sha2-256", "hmac-sha2-512"): "MACs",
    ("none", "default"): "SessionType",
    ("A=1", "B=2"): "SetEnv",
    ("0177", "0077"): "StreamLocalBindMask",
    ("USER", "AUTH"): "SyslogFacility",
}
VALUES = {keyword: values for values, keywords in GROUPS.items() for keyword in keywords.split()}

OLDER_NAMES = {
    "ChallengeResponseAuthentication": "KbdInteractiveAuthentication",
    "DSAAuthentication": "PubkeyAuthentication",
    "HostbasedKeyTypes": "HostbasedAcceptedAlgorithms",
    "IdentityFile2": "IdentityFile",
    "KeepAlive": "TCPKeepAlive",
    "ProtocolKeepAlives": "ServerAliveInterval",
    "PubkeyAcceptedKeyTypes": "PubkeyAcceptedAlgorithms",
    "SetupTimeOut": "ServerAliveInterval",
    "SkeyAuthentication": "KbdInteractiveAuthentication",
    "SmartcardDevice": "PKCS11Provider",
    "TISAuthentication": "KbdInteractiveAuthentication",
}


def run(lines, *command):
    with open("config", "w") as file:
        file.write(f"Host {HOST}\n" + "".join(f"{line}\n" for line in lines))
    return subprocess.run(command, capture_output=True, text=True)


@functools.cache
def ssh(*lines):
    # Without a command, ssh refuses ForkAfterAuthentication, and with one it refuses RemoteCommand.
    command = [] if "RemoteCommand" in lines[0] else ["true"]
    return run(lines, "ssh", "-G", "-F", "config", HOST, *command)


def ssh_settings(*lines):
    result = ssh(*lines)
    assert result.returncode == 0, (lines, result.stderr)
    return result.stdout


def is_known_to_ssh(keyword, value):
    # Some keywords come from Debian's patches.
    return not re.search("Bad configuration option|Unsupported", ssh(f"{keyword} {value}").stderr)


def effects(*lines):
    report = run(lines, os.environ["PROGRAM"], "explain", "config")
    assert report.returncode == 0, report
    return [re.split(r"  +", row.strip())[3] for row in report.stdout.splitlines()[2:]]


def check_rivals(first, second):
    is_shut_out = ssh_settings(first, second) == ssh_settings(first)
    if first.startswith("StreamLocalBindMask"):
        is_shut_out = True  # OpenSSH 9.2 takes the last one, but the spec says first. See NOTES.md.
    expected = ["wins", "overridden by line 2"] if is_shut_out else ["adds", "adds"]
    assert effects(first, second) == expected, (first, second, expected)


known = [keyword for keyword, (value, _) in VALUES.items() if is_known_to_ssh(keyword, value)]
assert len(known) >= 90, known

for keyword in known:
    first, second = (f"{keyword} {value}" for value in VALUES[keyword])
    assert ssh_settings(first) != ssh_settings(second), f"ssh -G doesn't show {keyword}"
    check_rivals(first, second)

    # Only a command keeps what looks like a comment.
    commented = f"{first} # why"
    is_comment = ssh_settings(commented) == ssh_settings(first)
    assert (effects(first, commented)[1] == "repeats line 2") == is_comment, commented

for older, keyword in OLDER_NAMES.items():
    one, two = VALUES[keyword]
    if is_known_to_ssh(older, one):
        assert all(ssh_settings(f"{older} {v}") == ssh_settings(f"{keyword} {v}") for v in (one, two))
        check_rivals(f"{older} {one}", f"{keyword} {two}")

check_rivals("ProxyJump a", "ProxyCommand b")
check_rivals("ProxyCommand b", "ProxyJump a")


def is_accepted(line):
    result = run([line], os.environ["PROGRAM"], "insert", os.devnull, "config")
    assert result.returncode in (0, 2), result
    return result.returncode == 0


# A recommended line is accepted just if ssh takes it, and keeps it from other hosts.
FOR_EVERY_HOST = ["StreamLocalBindMask", "SyslogFacility"]  # in OpenSSH 9.2
REFUSED = FOR_EVERY_HOST + ["IgnoreUnknown"]  # That one would shut out the member's own.
for keyword in known:
    one, two = VALUES[keyword]
    lines = [f"{keyword} {value}" for value in (one, two)]
    leaks = any(ssh_settings("#", "Host other", line) != ssh_settings("#") for line in lines)
    assert keyword in FOR_EVERY_HOST or not leaks, f"{keyword} reaches other hosts"
    assert is_accepted(lines[0]) == (keyword not in REFUSED), lines[0]

    if keyword in FLAGS.split():
        lines = [f"{keyword} {answer}" for answer in ("YES", "true", "False", "maybe")]
    else:
        last = two.split()[-1]
        lines = [f"{keyword} {one.split()[0]}{f' {last}' * extra}" for extra in (0, 1, 2)]
    for line in lines:
        if ssh(line).returncode != 0:
            assert not is_accepted(line), f"{line} would stop ssh for every host"
        elif keyword not in REFUSED + ["ProxyJump"]:  # ssh lets a jump host have spaces.
            assert is_accepted(line), line


@functools.cache
def meaning(line):
    """What ssh makes of a line. A jump is the command that it runs, as a shell would split it."""
    command = [] if "RemoteCommand" in line else ["true"]
    result = run([line], "ssh", "-Gv", "-F", "config", HOST, *command)
    jumps = re.findall(r"implicit ProxyCommand from ProxyJump: (.*)", result.stderr)
    return re.sub(r"(?m)^proxyjump .*", "", result.stdout), [shlex.split(jump) for jump in jumps]


def reading(plain, line):
    """Whether the program takes a line to be the same as a plain one."""
    report = run([plain, line], os.environ["PROGRAM"], "explain", "config")
    if report.returncode == 2 and "config, line 3: " in report.stderr:
        return "refused"
    assert report.returncode == 0, report
    return "same" if "repeats line 2" in report.stdout else "different"


def some_comment():
    pieces = [" ", "\t", "a", "none", ",", "#", "=", "@", ":22", "''", '""', "ssh://"]
    return "#" + "".join(random.choices(pieces, k=random.randint(0, 4)))


# If the program ignores a line's comment or quotes, so does ssh.
random.seed(1)
JUMPS = [f"ProxyJump {hops}" for hops in "none NoNe nonesuch a a,b none,a ann@a:22 ssh://a".split()]
plain_lines = [f"{keyword} {value}" for keyword in known for value in (VALUES[keyword][0], "none")]
misread = []
for plain in plain_lines + JUMPS * 5:
    keyword, value = plain.split(" ", 1)
    lines = [f"{plain} {some_comment()}"]

    # Quotes in a jump that's more than one name are a gap. See NOTES.md's open question.
    if keyword != "ProxyJump" or value.isalpha():
        quote, at = random.choice("'\""), random.randint(0, len(value.split()[0]))
        lines.append(f"{keyword} {quote}{value[:at]}{quote}{value[at:]}")
    for line in lines:
        if reading(plain, line) == "same" and meaning(line) != meaning(plain):
            misread.append(line)

# After ProxyJump, a comment needs no space before it. It's refused just if it matters to ssh.
for plain in JUMPS * 25:
    line = plain + random.choice(["", " ", "\t ", "\f", " \f"]) + some_comment()
    if (reading(plain, line) == "refused") != (meaning(line) != meaning(plain)):
        misread.append(line)

assert not misread, f"{len(misread)} comments or quotes are misread: {misread[:8]}"

# The program and ssh agree on where a value starts. A line is refused only if ssh skips a second =.
for keyword in known:
    value = VALUES[keyword][0]
    plain = f"{keyword} {value}"
    for signs in (1, 2, 2, 3):
        line = keyword + "=".join(random.choices(["", "", " ", "\t", " \r"], k=signs + 1)) + value
        expected = "different" if meaning(line) != meaning(plain) else "same" if signs == 1 else "refused"
        if reading(plain, line) != expected:
            misread.append(line)

assert not misread, f"{len(misread)} separators are misread: {misread[:8]}"
