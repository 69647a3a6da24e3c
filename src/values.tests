// test/values_against_ssh.py asks OpenSSH about many more values. These cases don't need it.
import ./config
import ./keywords

fn mistake_in(line: Str) -> Text? { mistake(config.parse(line)[0].settings[0].value) }

fn is_accepted(line: Str) -> Bool { mistake_in(line) is none }

expect [newer_than_9_2, algorithm_lists, expanded_early].all(
  names => names.words().all(keywords.is_known)
)

test "each flag is a known keyword, and has that form" {
  flags = """
    BatchMode CanonicalizeFallbackLocal CheckHostIP ClearAllForwardings EnableEscapeCommandline
    EnableSSHKeysign ExitOnForwardFailure ForkAfterAuthentication ForwardX11 ForwardX11Trusted
    GatewayPorts GSSAPIAuthentication GSSAPIDelegateCredentials GSSAPIKeyExchange
    GSSAPIRenewalForcesRekey GSSAPITrustDns HashKnownHosts HostbasedAuthentication IdentitiesOnly
    KbdInteractiveAuthentication NoHostAuthenticationForLocalhost PasswordAuthentication
    PermitLocalCommand ProxyUseFdpass StdinNull StreamLocalBindUnlink TCPKeepAlive VisualHostKey
    """
  for keyword in flags.words() {
    expect keywords.is_known(keyword) and form_of(keyword) is :flag
  }
}

test "a mistake says what the keyword takes" {
  expect mistake_in("ServerAliveInterval <seconds>")
    == "ServerAliveInterval takes a time, such as 60 or 10m"
  expect mistake_in("AddressFamily ipv4") == "AddressFamily takes one of: any inet inet6"
}

test is_accepted {
  "ServerAliveInterval 1h30"        => true
  "ServerAliveInterval 3550w"       => true
  "ServerAliveInterval 3550w1w"     => false
  "ServerAliveInterval 60sec"       => false
  "ServerAliveCountMax 2147483647"  => true
  "ServerAliveCountMax 2147483648"  => false
  "ControlPersist yes"              => true
  "ControlPersist Yes"              => false
  "RekeyLimit 1.5G 1h"              => true
  "RekeyLimit 15"                   => false
  "UserKnownHostsFile none"         => true
  "UserKnownHostsFile none a"       => false
  "LocalForward [::1]:1 /run/a"     => true
  "LocalForward 0 a:1"              => false
  "RemoteForward 0 a:1"             => true
  "RemoteForward 1 ::1:80"          => false
  "ProxyJump ann@gate:22,[::1]"     => true
  "ProxyJump ssh://ann@gate.org:22" => true
  "ProxyJump gate,"                 => false
}

test "any word is accepted or refused" (form: Form, first: Word, second: Word) {
  _ = fits(form, [first])
  _ = fits(form, [first, second])
}
