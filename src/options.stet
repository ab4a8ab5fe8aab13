// The options that ssh knows, and how two settings of one option combine.

// These are OpenSSH 9.2's, with Debian's, Apple's and those of later versions.
const current = """
  AddKeysToAgent AddressFamily BatchMode BindAddress BindInterface CanonicalDomains
  CanonicalizeFallbackLocal CanonicalizeHostname CanonicalizeMaxDots CanonicalizePermittedCNAMEs
  CASignatureAlgorithms CertificateFile ChannelTimeout CheckHostIP Ciphers ClearAllForwardings
  Compression ConnectionAttempts ConnectTimeout ControlMaster ControlPath ControlPersist
  DynamicForward EnableEscapeCommandline EnableSSHKeysign EscapeChar ExitOnForwardFailure
  FingerprintHash ForkAfterAuthentication ForwardAgent ForwardX11 ForwardX11Timeout
  ForwardX11Trusted GatewayPorts GlobalKnownHostsFile GSSAPIAuthentication GSSAPIClientIdentity
  GSSAPIDelegateCredentials GSSAPIKexAlgorithms GSSAPIKeyExchange GSSAPIRenewalForcesRekey
  GSSAPIServerIdentity GSSAPITrustDns HashKnownHosts HostbasedAcceptedAlgorithms
  HostbasedAuthentication HostKeyAlgorithms HostKeyAlias HostName IdentitiesOnly IdentityAgent
  IdentityFile IgnoreUnknown IPQoS KbdInteractiveAuthentication KbdInteractiveDevices
  KexAlgorithms KnownHostsCommand LocalCommand LocalForward LogLevel LogVerbose MACs
  NoHostAuthenticationForLocalhost NumberOfPasswordPrompts ObscureKeystrokeTiming
  PasswordAuthentication PermitLocalCommand PermitRemoteOpen PKCS11Provider Port
  PreferredAuthentications ProxyCommand ProxyJump ProxyUseFdpass PubkeyAcceptedAlgorithms
  PubkeyAuthentication RefuseConnection RekeyLimit RemoteCommand RemoteForward RequestTTY
  RequiredRSASize RevokedHostKeys SecurityKeyProvider SendEnv ServerAliveCountMax
  ServerAliveInterval SessionType SetEnv StdinNull StreamLocalBindMask StreamLocalBindUnlink
  StrictHostKeyChecking SyslogFacility Tag TCPKeepAlive Tunnel TunnelDevice UpdateHostKeys
  UseKeychain User UserKnownHostsFile VerifyHostKeyDNS VersionAddendum VisualHostKey
  WarnWeakCrypto XAuthLocation
  """

const obsolete = """
  AFSTokenPassing Cipher CompressionLevel FallBackToRsh GlobalKnownHostsFile2
  KerberosAuthentication KerberosTGTPassing Protocol RhostsAuthentication RhostsRSAAuthentication
  RSAAuthentication UseBlacklistedKeys UsePrivilegedPort UserKnownHostsFile2 UseRoaming UseRsh
  """

const renamed = [
  ("ChallengeResponseAuthentication", "KbdInteractiveAuthentication"),
  ("SkeyAuthentication", "KbdInteractiveAuthentication"),
  ("TISAuthentication", "KbdInteractiveAuthentication"),
  ("DSAAuthentication", "PubkeyAuthentication"),
  ("HostbasedKeyTypes", "HostbasedAcceptedAlgorithms"),
  ("IdentityFile2", "IdentityFile"),
  ("KeepAlive", "TCPKeepAlive"),
  ("ProtocolKeepAlives", "ServerAliveInterval"),
  ("PubkeyAcceptedKeyTypes", "PubkeyAcceptedAlgorithms"),
  ("SetupTimeOut", "ServerAliveInterval"),
  ("SmartcardDevice", "PKCS11Provider"),
]

const names_by_keyword: Map<Text, Text> = index_names()

fn index_names() -> Map<Text, Text> {
  var names = Map<Text, Text>()
  for name in current.words() { names[name.lower_ascii()] = name }
  for (former, name) in renamed { names[former.lower_ascii()] = name }
  names
}

// Returns the manual's name for an option, however the keyword is spelled.
pub fn name_of(keyword: Str) -> Text? { try names_by_keyword.get(keyword.lower_ascii()) }

pub fn is_obsolete(keyword: Str) -> Bool {
  obsolete.words().any(name => name.equals_no_case_ascii(keyword))
}

// Returns whether ssh passes all the rest of the line to a shell, with any quotes and comment.
pub fn is_command(option: Str) -> Bool {
  option is "ProxyCommand" | "LocalCommand" | "RemoteCommand" | "KnownHostsCommand"
}

pub fn is_tunnel(option: Str) -> Bool {
  option is "LocalForward" | "RemoteForward" | "DynamicForward"
}

// Settings with the same slot compete, and the first one wins. Returns none for a setting that
// neither loses to an earlier one nor keeps a later one out.
pub fn slot_of(option: Str, words: [Text]) -> Text? {
  competes = match option {
    "IdentityFile" | "CertificateFile" | "SendEnv" => false
    _ if is_tunnel(option) => false

    // ssh makes these exceptions to its own rule. It takes a timeout of none for "not set", keeps
    // a time limit or an agent's path apart from the option's main value, and takes the last mask.
    "ConnectTimeout" | "ServerAliveInterval" | "ForwardX11Timeout" => words != ["none"]
    "RekeyLimit" => words.size == 1
    "ForwardAgent" => words.all(word => parse_flag(word) is not none)
    "StreamLocalBindMask" => false

    // Some other build of ssh may know the option, and let its values add up.
    else => name_of(option) is not none
  }

  if not competes { return none }
  if option == "ProxyCommand" { "ProxyJump" } else { option }
}

pub fn parse_flag(word: Str) -> Bool? {
  match word.lower_ascii() {
    "yes" | "true" => true
    "no" | "false" => false
    else => none
  }
}

expect name_of("HOSTNAME") == "HostName"
expect name_of("PubkeyAcceptedKeyTypes") == "PubkeyAcceptedAlgorithms"
expect name_of("ProxyJmp") is none
expect slot_of("ProxyCommand", ["nc"]) == slot_of("ProxyJump", ["gate"])
expect slot_of("IdentityFile", ["key"]) is none
expect slot_of("ConnectTimeout", ["none"]) is none and slot_of("ConnectTimeout", ["5"]) is not none
