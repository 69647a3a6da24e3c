// What the program knows about each of OpenSSH's keywords.

const current_names = """
  AddKeysToAgent AddressFamily BatchMode BindAddress BindInterface CanonicalDomains
  CanonicalizeFallbackLocal CanonicalizeHostname CanonicalizeMaxDots CanonicalizePermittedCNAMEs
  CASignatureAlgorithms CertificateFile ChannelTimeout CheckHostIP Ciphers ClearAllForwardings
  Compression ConnectionAttempts ConnectTimeout ControlMaster ControlPath ControlPersist
  DynamicForward EnableEscapeCommandline EnableSSHKeysign EscapeChar ExitOnForwardFailure
  FingerprintHash ForkAfterAuthentication ForwardAgent ForwardX11 ForwardX11Timeout
  ForwardX11Trusted GatewayPorts GlobalKnownHostsFile GSSAPIAuthentication GSSAPIClientIdentity
  GSSAPIDelegateCredentials GSSAPIKexAlgorithms GSSAPIKeyExchange GSSAPIRenewalForcesRekey
  GSSAPIServerIdentity GSSAPITrustDns HashKnownHosts HostbasedAcceptedAlgorithms
  HostbasedAuthentication HostKeyAlgorithms HostKeyAlias HostName IdentitiesOnly IdentityAgent
  IdentityFile IgnoreUnknown IPQoS KbdInteractiveAuthentication KbdInteractiveDevices KexAlgorithms
  KnownHostsCommand LocalCommand LocalForward LogLevel LogVerbose MACs
  NoHostAuthenticationForLocalhost NumberOfPasswordPrompts ObscureKeystrokeTiming
  PasswordAuthentication PermitLocalCommand PermitRemoteOpen PKCS11Provider Port
  PreferredAuthentications Protocol ProxyCommand ProxyJump ProxyUseFdpass PubkeyAcceptedAlgorithms
  PubkeyAuthentication RekeyLimit RemoteCommand RemoteForward RequestTTY RequiredRSASize
  RevokedHostKeys SecurityKeyProvider SendEnv ServerAliveCountMax ServerAliveInterval SessionType
  SetEnv StdinNull StreamLocalBindMask StreamLocalBindUnlink StrictHostKeyChecking SyslogFacility
  Tag TCPKeepAlive Tunnel TunnelDevice UpdateHostKeys User UserKnownHostsFile UseRoaming
  VerifyHostKeyDNS VersionAddendum VisualHostKey WarnWeakCrypto XAuthLocation
  """

// Each older name, and the keyword that it sets.
const older_names: List<(Text, Text)> = [
  ("ChallengeResponseAuthentication", "KbdInteractiveAuthentication"),
  ("DSAAuthentication", "PubkeyAuthentication"),
  ("HostbasedKeyTypes", "HostbasedAcceptedAlgorithms"),
  ("IdentityFile2", "IdentityFile"),
  ("KeepAlive", "TCPKeepAlive"),
  ("ProtocolKeepAlives", "ServerAliveInterval"),
  ("PubkeyAcceptedKeyTypes", "PubkeyAcceptedAlgorithms"),
  ("SetupTimeOut", "ServerAliveInterval"),
  ("SkeyAuthentication", "KbdInteractiveAuthentication"),
  ("SmartcardDevice", "PKCS11Provider"),
  ("TISAuthentication", "KbdInteractiveAuthentication"),
]

const by_lower_case: Map<Text, Text> = index_names()

fn index_names() -> Map<Text, Text> {
  var index = Map<Text, Text>()
  for name in current_names.words() { index[name.lower_ascii()] = name }
  for (older, name) in older_names { index[older.lower_ascii()] = name }
  index
}

// Returns one spelling for all the ways to write a keyword, which the functions below expect. An
// unknown keyword is put in lower case.
pub fn canonical(written: Str) -> Text {
  lower = written.lower_ascii()
  by_lower_case.get(lower) else lower
}

pub fn is_known(keyword: Str) -> Bool { by_lower_case.has(keyword.lower_ascii()) }

// Whether every matching line adds a value. For any other keyword, the first value wins.
pub table accumulates(keyword: Str) -> Bool {
  "IdentityFile" or "CertificateFile" => true
  "LocalForward" or "RemoteForward" or "DynamicForward" => true
  "SendEnv"                           => true
  else                                => false
}

// Whether ClearAllForwardings acts on the keyword.
pub fn is_forward(keyword: Str) -> Bool {
  keyword is "LocalForward" | "RemoteForward" | "DynamicForward"
}

// Whether the value is the whole rest of the line, which ssh hands to a shell.
pub fn is_command(keyword: Str) -> Bool {
  keyword is "ProxyCommand" | "LocalCommand" | "RemoteCommand" | "KnownHostsCommand"
}

// Whether OpenSSH 9.2 takes the value even from a block that doesn't match.
pub fn reaches_every_host(keyword: Str) -> Bool {
  keyword is "StreamLocalBindMask" | "SyslogFacility"
}

// Returns the name of the setting that a keyword sets. ssh takes only the first ProxyJump or
// ProxyCommand, so those two set the same one.
pub fn setting_name(keyword: Str) -> Text {
  if keyword is "ProxyJump" | "ProxyCommand" { "ProxyJump or ProxyCommand" } else { keyword }
}

expect canonical("HOSTNAME") == "HostName"
expect canonical("PubkeyAcceptedKeyTypes") == "PubkeyAcceptedAlgorithms"
expect canonical("UseKeychain") == "usekeychain"
expect is_known("User") and not is_known("usekeychain")
expect accumulates("SendEnv") and not accumulates("SetEnv")
