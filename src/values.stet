// Finds the values that OpenSSH can't read. One of them stops it for every host, whichever block
// it's in. Each form is what ssh_config(5) describes, so a few oddities that ssh takes are refused.
import ./addresses
import ./config { Value }
import ./jumps
import ./syntax { Word }

// What a keyword takes.
type Form =
  | one_of(Str)  // one of these words, in any case
  | word
  | words
  | flag
  | count
  | port
  | time
  | flag_or_time
  | key_lifetime
  | escape
  | traffic_classes
  | rekey_limit
  | tunnel_devices
  | agent
  | names
  | assignments
  | list
  | domains
  | alias_rules
  | local_forward
  | remote_forward
  | dynamic_forward
  | destinations
  | jumps

table form_of(keyword: Str) -> Form {
  "AddKeysToAgent"                       => :key_lifetime
  "CanonicalDomains"                     => :domains
  "CanonicalizeMaxDots" or "ConnectionAttempts" or "RequiredRSASize" => :count
  "NumberOfPasswordPrompts" or "ServerAliveCountMax" => :count
  "CanonicalizePermittedCNAMEs"          => :alias_rules
  "ChannelTimeout" or "VersionAddendum"  => :words
  "ConnectTimeout" or "ForwardX11Timeout" or "ServerAliveInterval" => :time
  "ControlPersist"                       => :flag_or_time
  "DynamicForward"                       => :dynamic_forward
  "EscapeChar"                           => :escape
  "ForwardAgent" or "IdentityAgent"      => :agent
  "GlobalKnownHostsFile" or "LogVerbose" or "UserKnownHostsFile" => :list
  "IPQoS"                                => :traffic_classes
  "LocalForward"                         => :local_forward
  "PermitRemoteOpen"                     => :destinations
  "Port"                                 => :port
  "ProxyJump"                            => :jumps
  "RekeyLimit"                           => :rekey_limit
  "RemoteForward"                        => :remote_forward
  "SendEnv"                              => :names
  "SetEnv"                               => :assignments
  "TunnelDevice"                         => :tunnel_devices

  "AddressFamily"                        => :one_of("any inet inet6")
  "CanonicalizeHostname"                 => :one_of("no false")
  "Compression"                          => :one_of("yes no")
  "ControlMaster"                        => :one_of("yes no true false ask auto autoask")
  "FingerprintHash"                      => :one_of("md5 sha1 sha256 sha384 sha512")
  "LogLevel"                             => :one_of(log_levels)
  "PubkeyAuthentication"                 => :one_of("yes no true false unbound host-bound")
  "RequestTTY"                           => :one_of("yes no true false force auto")
  "SessionType"                          => :one_of("none subsystem default")
  "StrictHostKeyChecking"                => :one_of("yes no true false ask off accept-new")
  "Tunnel"                               => :one_of("yes no true false ethernet point-to-point")
  "UpdateHostKeys" or "VerifyHostKeyDNS" => :one_of("yes no true false ask")

  "BatchMode" or "CanonicalizeFallbackLocal" or "CheckHostIP" or "ClearAllForwardings" => :flag
  "EnableEscapeCommandline" or "EnableSSHKeysign" or "ExitOnForwardFailure" => :flag
  "ForkAfterAuthentication" or "ForwardX11" or "ForwardX11Trusted" or "GatewayPorts" => :flag
  "GSSAPIAuthentication" or "GSSAPIDelegateCredentials" or "GSSAPIKeyExchange" => :flag
  "GSSAPIRenewalForcesRekey" or "GSSAPITrustDns" or "HashKnownHosts" => :flag
  "HostbasedAuthentication" or "IdentitiesOnly" or "KbdInteractiveAuthentication" => :flag
  "NoHostAuthenticationForLocalhost" or "PasswordAuthentication" or "PermitLocalCommand" => :flag
  "ProxyUseFdpass" or "StdinNull" or "StreamLocalBindUnlink" or "TCPKeepAlive" => :flag
  "VisualHostKey"                        => :flag

  else                                   => :word
}

const log_levels = "quiet fatal error info verbose debug debug1 debug2 debug3"

// Returns the end of a message such as "Port takes …".
table describe(form: Form) -> Text {
  :one_of(answers) => "one of: {answers}"
  :word            => "just one word"
  :words           => "any words"
  :flag            => "yes or no"
  :count           => "a number"
  :port            => "a number from 1 to 65535"
  :time            => "a time, such as 60 or 10m"
  :flag_or_time    => "yes, no or a time"
  :key_lifetime    => "yes, no, ask, confirm, a time, or confirm and a time"
  :escape          => "one character, ^ and a letter, or none"
  :traffic_classes => "one or two classes, such as af21 or lowdelay"
  :rekey_limit     => "a size, such as 1G, and perhaps a time"
  :tunnel_devices  => "a number or any, and perhaps a colon and another"
  :agent           => "one word, with only a variable's name after a $"
  :names           => "names without =, such as LANG"
  :assignments     => "words such as NAME=value"
  :list            => "a list, or just none"
  :domains         => "domain names, or just none"
  :alias_rules     => "rules such as *.a.org:*.b.org, or just none"
  :local_forward   => "a port and a target, such as 8080 localhost:80"
  :remote_forward  => "a port and perhaps a target, such as 8080 localhost:80"
  :dynamic_forward => "a port, such as 1080"
  :destinations    => "words such as host:80, or just any or none"
  :jumps           => "hosts such as user@host:22, with only commas between them"
}

// Returns what the keyword takes, if this value isn't that.
pub fn mistake(value: Value) -> Text? {
  form = form_of(value.keyword)
  if fits(form, value.words) { none } else { "{value.keyword} takes {describe(form)}" }
}

const newer_than_9_2 = "ChannelTimeout ObscureKeystrokeTiming Tag VersionAddendum WarnWeakCrypto"

const algorithm_lists = """
  CASignatureAlgorithms Ciphers GSSAPIKexAlgorithms HostbasedAcceptedAlgorithms HostKeyAlgorithms
  KexAlgorithms MACs PubkeyAcceptedAlgorithms
  """

// ssh expands the variables in these as it reads the file, and in others only when they're used.
const expanded_early = "DynamicForward ForwardAgent IdentityAgent LocalForward RemoteForward"

// Whether ssh can read some values depends on its version or its environment. For one of those,
// this returns the words that follow "if your ssh" in a warning.
pub fn doubt(value: Value) -> Text? {
  keyword = value.keyword
  if newer_than_9_2.words().has(keyword) { return "doesn't know {keyword}" }
  if algorithm_lists.words().has(keyword) { return "lacks one of the {keyword}" }
  if expanded_early.words().has(keyword) and value.words.any(word => word.contains(`${`)) {
    return "can't expand a variable in {keyword}"
  }

  none
}

fn fits(form: Form, words: [Word]) -> Bool {
  match (form, words) {
    (:word, [_]) | (:words, _) => true
    (:one_of(answers), [word]) => is_one_of(word, answers)
    (:flag, [word]) => is_flag(word)
    (:count, [word]) => is_number(word, max_int)
    (:port, [word]) => addresses.is_port(word)
    // ssh reads none too, but then lets any later line replace it.
    (:time, [word]) => is_time(word)
    (:flag_or_time, [word]) => is_time(word) or (is_flag(word) and word == word.lower_ascii())
    (:key_lifetime, [word]) => is_time(word) or is_one_of(word, "{yes_or_no} ask confirm")
    (:key_lifetime, [word, time]) => is_one_of(word, "confirm") and is_time(time)
    (:escape, [word]) => word.size == 1 or word == "none" or word is ['^', 64..=127]
    (:traffic_classes, [_] | [_, _]) => words.all(is_traffic_class)
    (:rekey_limit, [size]) => is_rekey_size(size)
    (:rekey_limit, [size, time]) => is_rekey_size(size) and (is_time(time) or time == "none")
    (:tunnel_devices, [word]) =>
      word.count(byte => byte == ':') <= 1 and word.split(':').all(is_device)
    (:agent, [word]) => is_agent(word)
    (:names, _) => words.all(word => not word.has('='))
    (:assignments, _) => words.all(word => word.has('='))
    (:list | :domains | :alias_rules, [word]) if is_one_of(word, "none") => true
    (:list, _) => words.all(word => not is_one_of(word, "none"))
    (:domains, _) => words.all(word => addresses.is_domain(word) and not is_one_of(word, "none"))
    (:alias_rules, _) => words.all(is_alias_rule)
    (:local_forward, [from, to]) => addresses.is_forward(from, to, lowest_port: 1)
    (:remote_forward, [from, to]) => addresses.is_forward(from, to, lowest_port: 0)
    (:remote_forward, [from]) => addresses.is_listener(from, lowest_port: 0)
    (:dynamic_forward, [from]) => addresses.is_listener(from, lowest_port: 1)
    (:destinations, [word]) if word == "any" or word == "none" => true
    (:destinations, _) => words.all(addresses.is_destination)
    (:jumps, [word]) => jumps.is_plain(word)
    else => false
  }
}

const yes_or_no = "yes no true false"

// ssh keeps its numbers in C's int.
const max_int = 2_147_483_647

fn is_one_of(word: [u8], answers: Str) -> Bool {
  answers.words().any(answer => word.equals_no_case_ascii(answer))
}

pub fn is_flag(word: [u8]) -> Bool { is_one_of(word, yes_or_no) }

fn is_number(word: [u8], highest: Int) -> Bool {
  word.parse_digits(10) is some(number) and number <= highest
}

const digits = ascii_set("0123456789")

// A time is a sum of parts, as in 1h30m. The last part's unit may be left out.
fn is_time(word: [u8]) -> Bool {
  var seconds = 0, at = 0
  while at < word.size {
    end = word.skip(at, digits)
    count = word[at..end].parse_digits(10) else return false
    unit = seconds_in((word.get(end) else 's').lower_ascii()) else return false
    if count > (max_int - seconds) / unit { return false }
    seconds += count * unit
    at = end + 1
  }

  not word.is_empty()
}

table seconds_in(unit: u8) -> Int? {
  's'  => 1
  'm'  => 60
  'h'  => 3600
  'd'  => 86_400
  'w'  => 604_800
  else => none
}

// A size is 0 or at least 16 bytes, and may have a fraction if it has a unit, as in 1.5G.
fn is_rekey_size(word: [u8]) -> Bool {
  if word.parse_digits(10) is some(bytes) { return bytes == 0 or bytes >= 16 }
  if word.last() is some(unit) and unit.lower_ascii() is 'k' | 'm' | 'g' {
    (whole, fraction) = word[..word.size - 1].cut('.')
    return whole.parse_digits(10) is some(count)
      and 1 <= count <= max_int
      and (fraction is none
        or (fraction is some(places) and places.size <= 3 and is_number(places, 999)))
  }

  word == "default"
}

const traffic_classes = """
  af11 af12 af13 af21 af22 af23 af31 af32 af33 af41 af42 af43 cs0 cs1 cs2 cs3 cs4 cs5 cs6 cs7 ef le
  lowdelay throughput reliability none
  """

// A number is written as in C, where a leading 0 makes it octal.
fn is_traffic_class(word: Word) -> Bool {
  number = if word.strip_prefix("0x") is some(hex) {
    hex.parse_digits(16)
  } else {
    word.parse_digits(if word.starts_with("0") { 8 } else { 10 })
  }

  is_one_of(word, traffic_classes) or (number is some(class) and class <= 255)
}

// ssh uses the two highest numbers for "any" and for an error.
fn is_device(word: [u8]) -> Bool { is_one_of(word, "any") or is_number(word, max_int - 2) }

fn is_agent(word: [u8]) -> Bool {
  name = word.strip_prefix("$") else return true
  name.starts_with(`{`)
    or (not name.is_empty()
      and name.all(byte => byte.is_letter() or byte.is_digit() or byte == '_'))
}

fn is_alias_rule(word: Word) -> Bool {
  word == "*" or (word.cut(':') is (_, some(targets)) and not targets.is_empty())
}
