// test/options_against_ssh.py checks these against ssh itself, where that's installed.

test "every option competes, but for these" {
  expect current.words().filter(option => slot_of(option, ["no"]) is none) == [
    "CertificateFile",
    "DynamicForward",
    "IdentityFile",
    "LocalForward",
    "RemoteForward",
    "SendEnv",
    "StreamLocalBindMask",
  ]
  expect slot_of(each("Protocol", "SomeLaterOption"), ["no"]) is none
}

test "an option competes only with itself, but for ProxyCommand" {
  expect current.words().filter(option => (slot_of(option, ["no"]) else option) != option)
    == ["ProxyCommand"]
}

test "some options compete only with some values" {
  timeout = each("ConnectTimeout", "ServerAliveInterval", "ForwardX11Timeout")
  expect slot_of(timeout, ["none"]) is none and slot_of(timeout, ["0"]) == timeout
  expect slot_of("RekeyLimit", ["1G", "1h"]) is none and slot_of("RekeyLimit", ["1G"]) is not none
  expect slot_of("ForwardAgent", ["/agent"]) is none
}
