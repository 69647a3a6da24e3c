// The proofs take these lists as given, so each is written out a second time here, and tried on
// whole lines. test/keywords_against_ssh.py asks OpenSSH whether they're right.
import ./config { Value }
import ./hosts
import ./resolve

fn winning_values(text: Str) -> List<Value> {
  blocks = config.parse(text)
  host = hosts.look_up(["tilde".bytes], blocks)[0]
  resolve.winners(blocks, host).values().map(setting => setting.value)
}

// Returns the current keywords that pass a test, in alphabetical order. CanonicalizeHostname is
// left out, since it's refused with any value but no.
fn keywords_where(passes: fn(Str) -> Bool fails config.ParseError) -> Text {
  current_names.words()
    .list()
    .filter(name => name != "CanonicalizeHostname" and passes(name))
    .join(" ")
}

test "just six settings take a value from a second block" {
  expect keywords_where(name => winning_values("{name} 1\nHost *\n{name} 2").size == 2)
    == "CertificateFile DynamicForward IdentityFile LocalForward RemoteForward SendEnv"
}

test "just four settings take the whole rest of their line" {
  expect keywords_where(
    name => winning_values("{name} a  'b' # c")[0].words == ["a  'b' # c".bytes]
  ) == "KnownHostsCommand LocalCommand ProxyCommand RemoteCommand"
}

test "just one keyword is shut out by another" {
  text = current_names.words().map(name => "{name} no\n").join("")
  kept = winning_values(text).map(value => value.keyword)
  expect keywords_where(name => not kept.has(name)) == "ProxyJump"
}

test "an older name sets the same thing as its current one" {
  (older, current) = each(
    ("ChallengeResponseAuthentication", "KbdInteractiveAuthentication"),
    ("DSAAuthentication", "PubkeyAuthentication"),
    ("HostbasedKeyTypes", "HostbasedAcceptedAlgorithms"),
    ("IdentityFile2", "IdentityFile"),
    ("KeepAlive", "TCPKeepAlive"),
    ("ProtocolKeepAlives", "ServerAliveInterval"),
    ("PubkeyAcceptedKeyTypes", "PubkeyAcceptedAlgorithms"),
    ("SetupTimeOut", "ServerAliveInterval"),
    ("SkeyAuthentication", "KbdInteractiveAuthentication"),
    ("SmartcardDevice", "PKCS11Provider"),
    ("TISAuthentication", "KbdInteractiveAuthentication"),
  )
  expect winning_values("{older} no\n{current} no")
    == [Value { keyword: current, words: ["no".bytes] }]
}

test "a current keyword stands for itself, in any case" {
  for name in current_names.words() {
    expect canonical(name.upper_ascii()) == name and canonical(name.lower_ascii()) == name
  }
}

test "just three settings are cleared by ClearAllForwardings" {
  host = hosts.look_up(["tilde".bytes], [])[0]
  expect keywords_where(
    name => not resolve.after_clearing(config.parse("{name} 1\nClearAllForwardings yes"), host)
      .has(setting_name(name))
  ) == "DynamicForward LocalForward RemoteForward"
}
