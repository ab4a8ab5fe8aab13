#!/usr/bin/env python3
"""Compares routes, settings and shadowed lines with OpenSSH itself, on random configurations."""
import os
from collections import Counter

from harness import USER, hostcheck, try_seeds, write
from openssh import login, route_by_ssh, skip_unless_installed
from outputs import read_cases, shadowed_in

HOSTS = ["db1", "db2", "Web", "gate", "relay"]

HEADINGS = [
    "Host *", "Host db?", "Host db1 Web", "Host * !gate", "host=gate", "Host relay", "Host web",
    "Host *.example", "Match all", "Match host db*,!db2*", "Match originalhost web,gate",
    "Match !host *.example", "Match user ops", f"Match localuser {USER} host gate", "Match final",
    "Match canonical host db1*", "Match originalhost relay !user ops", "Match host 10.0.0.1",
]
SETTINGS = [
    "User ops", 'user = "dba"', "Port 2", "Port=3 # old", "HostName %h.example", "HostName GATE",
    "ProxyJump gate", "ProxyJump none", "ProxyJump ops@relay:2", "ProxyJump relay,db2,gate",
    "ProxyJump %r@db1", "ProxyCommand none", "ProxyCommand nc %h %p", "IdentityFile /a",
    "IdentityFile /b", "ConnectTimeout 5", "ConnectTimeout 6", "HostKeyAlias a", "HostKeyAlias b",
    "ProxyJump ops@relay#old", "HostName 10.1",
]


def random_files(rng):
    def lines(includes):
        choices = [HEADINGS, SETTINGS, SETTINGS, SETTINGS + includes * 6]
        return [rng.choice(rng.choice(choices)) for _ in range(rng.randrange(16))]

    # Without a jump host that's let off at the top, nearly every route with a jump would loop.
    top = rng.choice([[], ["Host gate relay", "ProxyJump none", "Host *"]])
    folder = os.getcwd()
    return {
        f"{folder}/config": top + lines([f"Include {folder}/part?", f"Include {folder}/part2"]),
        f"{folder}/part1": lines([f"Include {folder}/part2"]),
        f"{folder}/part2": lines([]),
    }


def summarize(values):
    """The parts of ssh's answer that the random settings can change."""
    lines = {f"{option} {value}" for option in ("identityfile", "connecttimeout", "hostkeyalias")
             for value in values.get(option, []) if value != "none" and value[0] != "~"}
    return login(values), lines


def route_by_hostcheck(host):
    [case] = read_cases(hostcheck("explain", host).stdout)
    if case.route.startswith("a loop"):
        return None
    return [(f"{hop.user}@{hop.host_name}, port {hop.port}",
             {f"{option.lower()} {value}" for option, value, _ in hop.settings
              if option in ("IdentityFile", "ConnectTimeout", "HostKeyAlias")})
            for hop in case.hops]


def compare(files):
    """Returns how many loops, routes with jumps and shadowed lines were compared."""
    write(files)
    routes = {host: route_by_ssh(host) for host in HOSTS}
    for host, route in routes.items():
        expected = route and [summarize(hop) for hop in route]
        actual = route_by_hostcheck(host)
        assert actual == expected, f"{host}: ssh says {expected}, and hostcheck says {actual}"

    shadowed = shadowed_in(hostcheck("check", "hosts").stdout)
    shorter = {path: list(lines) for path, lines in files.items()}
    for heading in shadowed:
        shorter[os.path.abspath(heading.file)][heading.line - 1] = ""
    write(shorter)
    for host, route in routes.items():
        assert route_by_ssh(host) == route, f"deleting {shadowed} changed what ssh does for {host}"

    loops = sum(route is None for route in routes.values())
    jumps = sum(len(route or []) > 1 for route in routes.values())
    return Counter(loops=loops, jumps=jumps, shadowed=len(shadowed))


def main():
    skip_unless_installed()
    write({"hosts": HOSTS})
    counts = try_seeds(60, lambda rng: (random_files(rng),), compare)
    totals = [counts[kind] for kind in ("loops", "jumps", "shadowed")]
    print("Compared {} loops, {} routes with jumps and {} shadowed lines.".format(*totals))
    assert min(totals) >= 10, "the configurations are too tame to show much"


main()
