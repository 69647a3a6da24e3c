#!/usr/bin/env python3
"""Asks OpenSSH how each keyword behaves, by `ssh -G`, and expects the built program to agree."""
import functools
import os
import random
import re
import shlex

from ssh_helpers import explain, rows, saved, skip_without_ssh, ssh, untangle

HOST = "127.0.0.1"  # With CanonicalizePermittedCNAMEs, even ssh -G would look a name up.

FLAGS = """
    BatchMode CanonicalizeFallbackLocal CheckHostIP ClearAllForwardings Compression
    EnableEscapeCommandline EnableSSHKeysign ExitOnForwardFailure ForkAfterAuthentication ForwardX11
    ForwardX11Trusted GatewayPorts GSSAPIAuthentication GSSAPIDelegateCredentials GSSAPIKeyExchange
    GSSAPIRenewalForcesRekey GSSAPITrustDns HashKnownHosts HostbasedAuthentication IdentitiesOnly
    KbdInteractiveAuthentication NoHostAuthenticationForLocalhost PasswordAuthentication
    PermitLocalCommand ProxyUseFdpass StdinNull StreamLocalBindUnlink TCPKeepAlive VisualHostKey"""

# Two different values, and the keywords that take them.
GROUPS = {
    ("yes", "no"): FLAGS + """
        AddKeysToAgent ControlMaster ForwardAgent PubkeyAuthentication RequestTTY
        StrictHostKeyChecking Tunnel UpdateHostKeys VerifyHostKeyDNS""",
    ("2001", "2002"): """
        CanonicalizeMaxDots ConnectionAttempts ConnectTimeout ControlPersist DynamicForward
        ForwardX11Timeout NumberOfPasswordPrompts Port RekeyLimit RequiredRSASize
        ServerAliveCountMax ServerAliveInterval TunnelDevice""",
    ("a", "b"): """
        BindAddress BindInterface CanonicalDomains CertificateFile ControlPath EscapeChar
        GlobalKnownHostsFile HostKeyAlias HostName IdentityAgent IdentityFile IgnoreUnknown
        KbdInteractiveDevices KnownHostsCommand LocalCommand LogVerbose PKCS11Provider
        PreferredAuthentications ProxyCommand ProxyJump RemoteCommand RevokedHostKeys
        SecurityKeyProvider SendEnv User UserKnownHostsFile XAuthLocation""",
    ("ssh-ed25519", "rsa-sha2-512"): """
        CASignatureAlgorithms HostbasedAcceptedAlgorithms HostKeyAlgorithms
        PubkeyAcceptedAlgorithms""",
    ("1 a:1", "2 a:2"): "LocalForward RemoteForward",
    ("a:1", "a:2"): "CanonicalizePermittedCNAMEs PermitRemoteOpen",
    ("inet", "inet6"): "AddressFamily",
    ("aes128-ctr", "aes256-ctr"): "Ciphers",
    ("md5", "sha256"): "FingerprintHash",
    ("af11", "af12"): "IPQoS",
    ("curve25519-sha256", "ecdh-sha2-nistp256"): "KexAlgorithms",
    ("ERROR", "INFO"): "LogLevel",
    ("hmac-sha2-256", "hmac-sha2-512"): "MACs",
    ("none", "default"): "SessionType",
    ("A=1", "B=2"): "SetEnv",
    ("0177", "0077"): "StreamLocalBindMask",
    ("USER", "AUTH"): "SyslogFacility",
}
VALUES = {keyword: values for values, keywords in GROUPS.items() for keyword in keywords.split()}

OLDER_NAMES = {
    "ChallengeResponseAuthentication": "KbdInteractiveAuthentication",
    "DSAAuthentication": "PubkeyAuthentication",
    "HostbasedKeyTypes": "HostbasedAcceptedAlgorithms",
    "IdentityFile2": "IdentityFile",
    "KeepAlive": "TCPKeepAlive",
    "ProtocolKeepAlives": "ServerAliveInterval",
    "PubkeyAcceptedKeyTypes": "PubkeyAcceptedAlgorithms",
    "SetupTimeOut": "ServerAliveInterval",
    "SkeyAuthentication": "KbdInteractiveAuthentication",
    "SmartcardDevice": "PKCS11Provider",
    "TISAuthentication": "KbdInteractiveAuthentication",
}

FOR_EVERY_HOST = ["StreamLocalBindMask", "SyslogFacility"]  # in OpenSSH 9.2
REFUSED = FOR_EVERY_HOST + ["IgnoreUnknown"]  # That one would shut out the member's own.
JUMPS = [f"ProxyJump {hops}" for hops in "none NoNe nonesuch a a,b none,a ann@a:22 ssh://a".split()]


def block(*lines):
    return f"Host {HOST}\n" + "".join(f"{line}\n" for line in lines)


@functools.cache
def ask_ssh(*lines, options=()):
    # Without a command, ssh refuses ForkAfterAuthentication, and with one it refuses RemoteCommand.
    command = [] if "RemoteCommand" in lines[0] else ["true"]
    return ssh(block(*lines), *options, HOST, *command)


def ssh_output(*lines):
    result = ask_ssh(*lines)
    assert result.returncode == 0, (lines, result.stderr)
    return result.stdout


def is_known_to_ssh(keyword, value):
    # Some keywords come from Debian's patches.
    return not re.search("Bad configuration option|Unsupported", ask_ssh(f"{keyword} {value}").stderr)


def known_keywords():
    known = [keyword for keyword, (value, _) in VALUES.items() if is_known_to_ssh(keyword, value)]
    assert len(known) >= 90, known
    return known


def effects(*lines):
    return [row.effect for row in rows(explain(block(*lines)))]


def compare_rivals(first, second):
    is_shut_out = ssh_output(first, second) == ssh_output(first)
    if first.startswith("StreamLocalBindMask"):
        is_shut_out = True  # OpenSSH 9.2 takes the last one, but the spec says first.
    expected = ["wins", "overridden by line 2"] if is_shut_out else ["adds", "adds"]
    assert effects(first, second) == expected, (first, second, expected)


def check_second_values(known):
    """A second line for a keyword adds or is overridden, as it is in ssh."""
    for keyword in known:
        first, second = (f"{keyword} {value}" for value in VALUES[keyword])
        assert ssh_output(first) != ssh_output(second), f"ssh -G doesn't show {keyword}"
        compare_rivals(first, second)


def check_commands(known):
    """Only a command keeps what looks like a comment."""
    for keyword in known:
        plain = f"{keyword} {VALUES[keyword][0]}"
        commented = f"{plain} # why"
        is_comment = ssh_output(commented) == ssh_output(plain)
        assert (effects(plain, commented)[1] == "repeats line 2") == is_comment, commented


def check_older_names():
    """An older name sets the same thing as its current one."""
    for older, keyword in OLDER_NAMES.items():
        one, two = VALUES[keyword]
        if is_known_to_ssh(older, one):
            assert all(ssh_output(f"{older} {v}") == ssh_output(f"{keyword} {v}") for v in (one, two))
            compare_rivals(f"{older} {one}", f"{keyword} {two}")


def check_proxies():
    """ProxyJump and ProxyCommand shut each other out."""
    compare_rivals("ProxyJump a", "ProxyCommand b")
    compare_rivals("ProxyCommand b", "ProxyJump a")


def is_accepted(line):
    result = untangle("insert", os.devnull, saved(block(line)))
    assert result.returncode in (0, 2), result
    return result.returncode == 0


def check_reach(known):
    """A recommended keyword is accepted only if ssh keeps it from other hosts."""
    for keyword in known:
        lines = [f"{keyword} {value}" for value in VALUES[keyword]]
        leaks = any(ssh_output("#", "Host other", line) != ssh_output("#") for line in lines)
        assert keyword in FOR_EVERY_HOST or not leaks, f"{keyword} reaches other hosts"
        assert is_accepted(lines[0]) == (keyword not in REFUSED), lines[0]


def check_flags_and_word_counts(known):
    """A recommended line is accepted just if ssh takes it."""
    for keyword in known:
        one, two = VALUES[keyword]
        if keyword in FLAGS.split():
            lines = [f"{keyword} {answer}" for answer in ("YES", "true", "False", "maybe")]
        else:
            last = two.split()[-1]
            lines = [f"{keyword} {one.split()[0]}{f' {last}' * extra}" for extra in (0, 1, 2)]
        for line in lines:
            if ask_ssh(line).returncode != 0:
                assert not is_accepted(line), f"{line} would stop ssh for every host"
            elif keyword not in REFUSED + ["ProxyJump"]:  # ssh lets a jump host have spaces.
                assert is_accepted(line), line


def meaning(line):
    """What ssh makes of a line. A jump is the command that it runs, as a shell would split it."""
    result = ask_ssh(line, options=("-v",))
    jumps = re.findall(r"implicit ProxyCommand from ProxyJump: (.*)", result.stderr)
    return re.sub(r"(?m)^proxyjump .*", "", result.stdout), [shlex.split(jump) for jump in jumps]


def reading(plain, line):
    """Whether the program takes a line to be the same as a plain one."""
    report = explain(block(plain, line))
    if report.returncode == 2 and "config, line 3: " in report.stderr:
        return "refused"
    assert report.returncode == 0, report
    return "same" if "repeats line 2" in report.stdout else "different"


def some_comment():
    pieces = [" ", "\t", "a", "none", ",", "#", "=", "@", ":22", "''", '""', "ssh://"]
    return "#" + "".join(random.choices(pieces, k=random.randint(0, 4)))


def check_comments_and_quotes(known):
    """If the program ignores a line's comment or quotes, so does ssh."""
    plain_lines = [f"{keyword} {value}" for keyword in known for value in (VALUES[keyword][0], "none")]
    misread = []
    for plain in plain_lines + JUMPS * 5:
        keyword, value = plain.split(" ", 1)
        lines = [f"{plain} {some_comment()}"]

        # Quotes in a jump that's more than one name pass for the plain value, as README.md says.
        if keyword != "ProxyJump" or value.isalpha():
            quote, at = random.choice("'\""), random.randint(0, len(value.split()[0]))
            lines.append(f"{keyword} {quote}{value[:at]}{quote}{value[at:]}")
        for line in lines:
            if reading(plain, line) == "same" and meaning(line) != meaning(plain):
                misread.append(line)

    assert not misread, f"{len(misread)} comments or quotes are misread: {misread[:8]}"


def check_jump_comments():
    """After ProxyJump, a comment needs no space before it. It's refused just if it matters to ssh."""
    misread = []
    for plain in JUMPS * 25:
        line = plain + random.choice(["", " ", "\t ", "\f", " \f"]) + some_comment()
        if (reading(plain, line) == "refused") != (meaning(line) != meaning(plain)):
            misread.append(line)

    assert not misread, f"{len(misread)} comments after ProxyJump are misread: {misread[:8]}"


def check_separators(known):
    """The program and ssh agree on where a value starts. A line is refused only if ssh skips a second =."""
    misread = []
    for keyword in known:
        value = VALUES[keyword][0]
        plain = f"{keyword} {value}"
        for signs in (1, 2, 2, 3):
            line = keyword + "=".join(random.choices(["", "", " ", "\t", " \r"], k=signs + 1)) + value
            expected = "different" if meaning(line) != meaning(plain) else "same" if signs == 1 else "refused"
            if reading(plain, line) != expected:
                misread.append(line)

    assert not misread, f"{len(misread)} separators are misread: {misread[:8]}"


skip_without_ssh()
random.seed(1)
keywords = known_keywords()
check_second_values(keywords)
check_commands(keywords)
check_older_names()
check_proxies()
check_reach(keywords)
check_flags_and_word_counts(keywords)
check_comments_and_quotes(keywords)
check_jump_comments()
check_separators(keywords)
