#!/usr/bin/env python3
"""Compares loops, bypasses, broken Require lines and clashes with what OpenSSH itself would do.

Each `Match exec` here tests for a file. ssh is asked once for each set of files that could exist,
and the one report has to be right for all of them.
"""
import itertools
import os
import re
import socket
from collections import Counter

from harness import hostcheck, try_seeds, write
from openssh import ask_ssh, read_settings, route_by_ssh, skip_unless_installed
from outputs import hosts_in, read_report, read_subject
from random_inputs import HOSTS, random_inputs, write_inputs

WORLDS = [set(), {"vpn"}, {"home"}, {"vpn", "home"}]


def enter(world):
    for name in set.union(*WORLDS):
        if name in world:
            write({name: []})
        elif os.path.exists(name):
            os.remove(name)


def answers_in(world):
    return {f'exec "test -e {name}"': name in world for name in set.union(*WORLDS)}


def machine(hop):
    return hop["hostname"][0], hop["port"][0]


def gateway_machine(gateway):
    return machine(read_settings(ask_ssh("-o", "ProxyJump=none", f"ssh://{gateway}")))


def is_gateway(way, name, address, own_way):
    """Returns whether the first hop of `way` counts as a gateway. `own_way` is None for a loop."""
    if machine(way[0]) != address:
        return False
    if way[0]["host"] == [name]:
        return True
    if not own_way or "proxycommand" in way[-1] or "proxycommand" in own_way[-1]:
        return False
    return list(map(machine, way)) == list(map(machine, own_way))


def breaches_by_ssh(routes, policy):
    """Returns the number of the policy's line and the host's name, for each rule that's broken."""
    breaches = set()
    for number, line in enumerate(policy, 1):
        if line.keyword == "Gateway":
            gateways = [(gateway.split(":")[0], gateway_machine(gateway), route_by_ssh(f"ssh://{gateway}"))
                        for gateway in line.arguments.split()]
        for route in filter(None, routes.values()):
            for at, hop in enumerate(route):
                if line.keyword == "Gateway":
                    is_broken = not any(is_gateway(route[earlier:], *gateway)
                                        for earlier in range(at, len(route)) for gateway in gateways)
                elif line.keyword == "Require":
                    option, value = line.arguments.split()
                    is_broken = hop[option.lower()] != [value]
                else:
                    continue
                if is_broken and hop["host"][0] in line.hosts:
                    breaches.add((number, hop["host"][0]))
    return breaches


def targets_taken(source, hop):
    """Returns the sockets and sample addresses at which a connection would reach a tunnel."""
    if source.startswith("/"):
        return {source}
    address, _, port = source.rpartition(":")
    address = address.strip("[]") or ("*" if hop["gatewayports"] == ["yes"] else "localhost")
    samples = {"0.0.0.0": ["127.0.0.1", "127.0.0.2", "192.0.2.1"], "::": ["::1", "2001:db8::1"]}
    if not (bound := {"*": ["0.0.0.0", "::"], "localhost": ["127.0.0.1", "::1"]}.get(address)):
        bound = [socket.getaddrinfo(address, None, flags=socket.AI_NUMERICHOST)[0][4][0]]
    return {(target, port) for each in bound for target in samples.get(each, [each])
            if hop["addressfamily"] != ["inet" if ":" in target else "inet6"]}


def tunnel_name(arguments):
    return re.sub(r"[\[\]]", "", arguments.split()[-1])


def clashes_by_ssh(routes, policy):
    """Returns each pair of tunnels that clash, both ways round, as (host, tunnel's name)."""
    tunnels = [((host, tunnel_name(forward)), targets_taken(forward.split()[0], hop))
               for host, route in routes.items() for hop in route or []
               for forward in hop.get("localforward", []) + hop.get("dynamicforward", [])]
    together = [line.hosts for line in policy if line.keyword == "Together"]
    return {(a, b) for (a, a_takes), (b, b_takes) in itertools.permutations(tunnels, 2)
            if a_takes & b_takes and (a[0] == b[0] or any({a[0], b[0]} <= hosts for hosts in together))}


def check(*arguments):
    """Yields each finding's kind and line, what it's about, and the worlds that it's said to be in."""
    report = hostcheck("check", "hosts", "--policy", "policy", "-v", *arguments).stdout
    for heading, detail, subject in read_report(report):
        about, conditions = read_subject(subject)
        worlds = [world for world in WORLDS if conditions.items() <= answers_in(world).items()]
        if heading.kind == "clash":
            tunnel = tunnel_name(heading.text.split(" competes")[0])
            rival = tunnel if "this same line" in detail else tunnel_name(detail.split(" (config")[0])
            hosts = hosts_in(subject)
            about = (hosts[0], tunnel), (hosts[-1], rival)
        yield heading.kind, heading.line, about, worlds


def compare_one_host(host, route, policy, world):
    """With --only, the faults have to be those of this host's route."""
    said = [finding for *finding, worlds in check("--only", host) if world in worlds]
    looping = {about for kind, _, about in said if kind == "loop"}
    assert looping == (set() if route else {host}), f"in {world}, {host} is told that {looping} loop"
    if route:
        breaches = {(number, about) for kind, number, about in said if kind in ("bypass", "policy")}
        assert breaches == breaches_by_ssh({host: route}, policy), f"in {world}, {host} is told of {breaches}"


def compare(config, groups, policy, only):
    write_inputs(config, groups, policy)
    findings = list(check())
    shadowed = {number for kind, number, _, _ in findings if kind == "shadowed"}
    named = {tunnel for kind, _, pair, _ in findings if kind == "clash" for tunnel in pair}

    for world in WORLDS:
        def said(wanted):
            return {(number, about) for kind, number, about, worlds in findings
                    if kind == wanted and world in worlds}

        enter(world)
        write({"config": config})
        routes = {host: route_by_ssh(host) for host in HOSTS}
        looping = {host for host in HOSTS if not routes[host]}
        assert {host for _, host in said("loop")} == looping, f"in {world}, the loops are {looping}"

        breaches, clashes = breaches_by_ssh(routes, policy), clashes_by_ssh(routes, policy)
        bypasses = {breach for breach in breaches if policy[breach[0] - 1].keyword == "Gateway"}
        assert said("bypass") == bypasses, f"in {world}, the bypasses are {bypasses}"
        assert said("policy") >= breaches - bypasses, f"in {world}, the breaches are {breaches}"
        assert named >= {tunnel for tunnel, _ in clashes}, f"in {world}, the clashes are {clashes}"

        # ssh refuses some loops before it prints any settings, and the checker still judges them.
        if not looping:
            assert said("policy") <= breaches, f"in {world}, the breaches are only {breaches}"
        said_pairs = {(a, b) for _, (a, b) in said("clash") if not {a[0], b[0]} & looping}
        assert said_pairs <= clashes, f"in {world}, the clashes are only {clashes}"

        compare_one_host(only, routes[only], policy, world)

        if shadowed:
            write({"config": [line for at, line in enumerate(config, 1) if at not in shadowed]})
            after = {host: route_by_ssh(host) for host in HOSTS}
            assert after == routes, f"in {world}, deleting lines {shadowed} changed what ssh does"

    return Counter((kind, worlds != WORLDS) for kind, _, _, worlds in findings)


def main():
    skip_unless_installed()
    counts = try_seeds(60, lambda rng: (*random_inputs(rng), rng.choice(HOSTS)), compare)
    for kind in ["loop", "bypass", "policy", "clash"]:
        plain, conditional = counts[kind, False], counts[kind, True]
        print(f"{kind}: compared {plain} plain findings, and {conditional} with conditions.")
        assert min(plain, conditional) >= 5, "the configurations are too tame to show much"


main()
