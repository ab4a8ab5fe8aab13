#!/usr/bin/env python3
"""Asks OpenSSH itself which settings compete, for every option and every pair of sample values.

A line must be called shadowed exactly when `ssh -G` prints the same without it.
"""
import itertools
import re
import sys

from harness import hostcheck, write
from openssh import ask_ssh, read_settings, skip_unless_installed
from outputs import shadowed_in

HOST = "127.0.0.1"  # Some options would make ssh look a name up.

FLAGS = """
    BatchMode CanonicalizeFallbackLocal CheckHostIP ClearAllForwardings Compression
    EnableEscapeCommandline EnableSSHKeysign ExitOnForwardFailure ForkAfterAuthentication ForwardX11
    ForwardX11Trusted GatewayPorts GSSAPIAuthentication GSSAPIDelegateCredentials GSSAPIKeyExchange
    GSSAPIRenewalForcesRekey GSSAPITrustDns HashKnownHosts HostbasedAuthentication IdentitiesOnly
    KbdInteractiveAuthentication NoHostAuthenticationForLocalhost PasswordAuthentication
    PermitLocalCommand ProxyUseFdpass PubkeyAuthentication RequestTTY StdinNull
    StreamLocalBindUnlink StrictHostKeyChecking TCPKeepAlive Tunnel UpdateHostKeys VerifyHostKeyDNS
    VisualHostKey
"""
NAMES = """
    BindAddress BindInterface CanonicalDomains CertificateFile ControlPath GlobalKnownHostsFile
    GSSAPIClientIdentity GSSAPIServerIdentity HostKeyAlias HostName IdentityAgent IdentityFile
    IgnoreUnknown KbdInteractiveDevices KnownHostsCommand LocalCommand LogVerbose PKCS11Provider
    PreferredAuthentications ProxyCommand ProxyJump RemoteCommand RevokedHostKeys
    SecurityKeyProvider SendEnv User UserKnownHostsFile XAuthLocation
"""
NUMBERS = """
    CanonicalizeMaxDots ConnectionAttempts DynamicForward NumberOfPasswordPrompts Port
    RequiredRSASize ServerAliveCountMax
"""
KEY_TYPES = """
    CASignatureAlgorithms HostbasedAcceptedAlgorithms HostKeyAlgorithms PubkeyAcceptedAlgorithms
"""
VALUES = {
    **dict.fromkeys(FLAGS.split(), ["yes", "no"]),
    **dict.fromkeys(NAMES.split(), ["a", "b", "none"]),
    **dict.fromkeys(NUMBERS.split(), ["2048", "4096"]),
    **dict.fromkeys(KEY_TYPES.split(), ["ssh-ed25519", "+ssh-rsa", "-rsa-sha2-256"]),
    **dict.fromkeys(["ConnectTimeout", "ForwardX11Timeout", "ServerAliveInterval"], ["0", "5", "none"]),
    **dict.fromkeys(["AddKeysToAgent", "ControlPersist"], ["yes", "no", "1h"]),
    **dict.fromkeys(["LocalForward", "RemoteForward"], ["80 a:1", "81 b:1"]),
    "AddressFamily": ["any", "inet"],
    "CanonicalizeHostname": ["no", "always"],
    "CanonicalizePermittedCNAMEs": ["a:b", "c:d", "none"],
    "Ciphers": ["aes128-ctr", "+aes128-cbc"],
    "ControlMaster": ["no", "auto"],
    "EscapeChar": ["%", "none"],
    "FingerprintHash": ["md5", "sha256"],
    "ForwardAgent": ["yes", "no", "/a", "/b"],
    "GSSAPIKexAlgorithms": ["gss-gex-sha1-", "gss-group14-sha256-"],
    "IPQoS": ["af11", "af21 af22", "none"],
    "KexAlgorithms": ["curve25519-sha256", "-ecdh-sha2-nistp256"],
    "LogLevel": ["ERROR", "INFO"],
    "MACs": ["hmac-sha1", "+hmac-md5"],
    "PermitRemoteOpen": ["a:1", "any", "none"],
    "RekeyLimit": ["default", "1G", "2G 1h", "default none"],
    "SessionType": ["none", "default"],
    "SetEnv": ["A=1", "B=2"],
    "StreamLocalBindMask": ["0111", "0222"],
    "SyslogFacility": ["AUTH", "DAEMON"],
    "TunnelDevice": ["1", "2:3", "any"],
}

# Each of these is compared with the option that it competes with.
RIVALS = {
    "ChallengeResponseAuthentication": "KbdInteractiveAuthentication",
    "DSAAuthentication": "PubkeyAuthentication",
    "HostbasedKeyTypes": "HostbasedAcceptedAlgorithms",
    "IdentityFile2": "IdentityFile",
    "KeepAlive": "TCPKeepAlive",
    "ProtocolKeepAlives": "ServerAliveInterval",
    "ProxyCommand": "ProxyJump",
    "PubkeyAcceptedKeyTypes": "PubkeyAcceptedAlgorithms",
    "SetupTimeOut": "ServerAliveInterval",
    "SkeyAuthentication": "KbdInteractiveAuthentication",
    "SmartcardDevice": "PKCS11Provider",
    "TISAuthentication": "KbdInteractiveAuthentication",
}

# ssh breaks its first-value rule for these, so they neither shadow nor are shadowed (NOTES.md).
EXEMPT = re.compile(r"""
    (ConnectTimeout|ForwardX11Timeout|ServerAliveInterval|ProtocolKeepAlives|SetupTimeOut)\ none
    | RekeyLimit\ \S+\ \S+ | ForwardAgent\ /.* | StreamLocalBindMask\ .*""", re.VERBOSE)


def settings_by_ssh(lines):
    write({"config": lines})
    command = ["true"] if "ForkAfterAuthentication yes" in lines else []  # It insists on one.
    done = ask_ssh(HOST, *command)
    assert done.returncode == 0, f"{lines}: {done.stderr}"
    return read_settings(done)


def shadowed_lines(lines):
    write({"config": lines})
    report = hostcheck("check", "hosts").stdout
    assert "ignored:" not in report, report
    return [heading.line for heading in shadowed_in(report)]


def pairs_of_lines():
    for option, values in VALUES.items():
        for first, second in itertools.permutations(values, 2):
            yield f"{option} {first}", f"{option} {second}"
    for keyword, option in RIVALS.items():
        for first, second in itertools.permutations(VALUES[option], 2):
            yield f"{keyword} {first}", f"{option} {second}"
            yield f"{option} {first}", f"{keyword} {second}"


def main():
    skip_unless_installed("Debian")  # Its build has options that others lack.
    write({"hosts": [HOST]})
    wrong = []
    for pair in pairs_of_lines():
        is_lost = settings_by_ssh(pair) == settings_by_ssh(pair[:1])
        expected = [2] if is_lost and not any(map(EXEMPT.fullmatch, pair)) else []
        if (actual := shadowed_lines(pair)) != expected:
            wrong.append(f"{pair}: the shadowed lines should be {expected}, and are {actual}")

    # No two different options compete, so one line of each has nothing shadowed.
    one_of_each = [f"{option} {values[0]}" for option, values in VALUES.items() if option not in RIVALS]
    if actual := shadowed_lines(one_of_each):
        wrong.append(f"these lose to another option: {[one_of_each[line - 1] for line in actual]}")

    printed = set(settings_by_ssh([]))
    if missed := printed - {option.lower() for option in VALUES} - {"host"}:
        wrong.append(f"these options have no sample values: {missed}")

    if wrong:
        sys.exit("\n".join(wrong))


main()
