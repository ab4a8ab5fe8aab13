"""Draws a configuration, an inventory's groups and a policy, for four hosts.

Each `Match exec` tests for a file, so that a script can choose how it ends.
"""
import fnmatch
from collections import namedtuple

from harness import write

HOSTS = ["db1", "db2", "web", "gate"]

HEADINGS = [
    "Host *", "Host db?", "Host db1 web", "Host db2", "Host web", "Host gate", "Host relay",
    'Match exec "test -e vpn"', 'Match !exec "test -e vpn" host db*', "Match user ops",
    'Match originalhost web,gate exec "test -e home"', "Match final host db1*",
    'Match exec "test -e home" !exec "test -e vpn"', 'Match host db2* !exec "test -e home"',
]
ROUTING = [
    "ProxyJump gate", "ProxyJump ops@gate", "ProxyJump relay", "ProxyJump relay,gate",
    "ProxyJump gate:2", "ProxyJump gate,db2,relay", "ProxyJump none", "ProxyCommand nc %h %p",
    "ProxyJump db1", "HostName gate", "HostName %h.example", "Port 2",
    "ProxyCommand ssh gate nc %h %p", "ProxyCommand ssh -C relay -l ops /bin/ncat -w 5 %h %p",
    "ProxyCommand ssh -W %h:%p relay", "ProxyCommand ssh -o Port=%p -o GatewayPorts=yes gate nc %h %p",
]
SETTINGS = [
    "User ops", "Compression yes", "Compression no", "IdentityFile /a", "IdentityFile /b",
    "GatewayPorts yes", "AddressFamily inet", "AddressFamily inet6", "ClearAllForwardings yes",
    "ClearAllForwardings no", "ClearAllForwardings no", "RemoteForward 80 remote:1",
]
SOURCES = [
    "80", "81", "*:80", "localhost:80", "127.0.0.1:80", "127.2:80", "0:80", "[::]:80", "[::1]:81",
    "/run/%C", "/run/%r", "/run/%k",
]

# Each has a target or a source of its own, by which it's known in ssh's answer and in a report.
TUNNELS = [f"LocalForward {source} target{at}:1" for at, source in enumerate(SOURCES * 2)]
TUNNELS += ["DynamicForward 80", "DynamicForward 81"]

# None of these is ssh's default, so an option that has the value must have been set.
REQUIRED = ["User ops", "Compression yes", "IdentityFile /a", "Port 2"]
GATEWAYS = ["gate", "gate relay", "gate:2", "relay"]
CHOICES = ["*", "db?", "db1 web", "* !gate", "@prod", "@prod @lab", "* !@lab", "!db1 @prod db2"]

# `hosts` is worked out from the inventory here, and not by the program.
Line = namedtuple("Line", "keyword arguments hosts")


def random_config(rng):
    # Unless the jump hosts are let off at the top, nearly every route with a jump loops.
    lines = rng.choice([[]] + [["Host gate relay", "ProxyJump none"]] * 2)
    for _ in range(rng.randrange(2, 9)):
        kinds = rng.choices([ROUTING, SETTINGS, TUNNELS], k=rng.randrange(1, 4))
        lines = lines + [rng.choice(HEADINGS)] + [rng.choice(kind) for kind in kinds]
    return lines


def random_groups(rng):
    return {"prod": rng.sample(HOSTS, 2), "lab": rng.sample(HOSTS, 2)}


def chosen(words, groups):
    def named(word):
        return groups[word[1:]] if word[0] == "@" else fnmatch.filter(HOSTS, word)

    included = {host for word in words if word[0] != "!" for host in named(word)}
    return included - {host for word in words if word[0] == "!" for host in named(word[1:])}


def random_policy(rng, groups):
    policy = []
    for keyword in ["Hosts"] * 2 + ["Together"] * rng.randrange(3):
        words = rng.choice(CHOICES)
        hosts = chosen(words.split(), groups)
        policy.append(Line(keyword, words, hosts))
        if keyword == "Hosts":
            policy.append(Line("Gateway", rng.choice(GATEWAYS), hosts))
            policy.append(Line("Require", rng.choice(REQUIRED), hosts))
    return policy


def random_inputs(rng):
    config, groups = random_config(rng), random_groups(rng)
    return config, groups, random_policy(rng, groups)


def write_inputs(config, groups, policy):
    write({
        "config": config,
        "hosts": [" ".join([host] + [name for name in groups if host in groups[name]]) for host in HOSTS],
        "policy": [f"{line.keyword} {line.arguments}" for line in policy],
    })
