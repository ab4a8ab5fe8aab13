#!/usr/bin/env python3
"""Compares diff with a slow model that reads what explain prints, on randomly edited configurations.

Also deletes the lines that check calls shadowed, which has to change no host.
"""
import itertools
from collections import Counter

from harness import USER, hostcheck, try_seeds, write
from outputs import read_cases, read_subject, shadowed_in

HOSTS = ["web", "db2", "db1", "gate"]
TUNNELS = {"LocalForward", "RemoteForward", "DynamicForward"}

HEADINGS = [
    "Host *", "Host db?", "Host db1 web", "Host gate", "Host relay", "Host * !gate !relay",
    "Match exec vpn", "Match !exec vpn host db*", "Match exec home user ops", "Match user ops",
    "Match originalhost gate exec up-%h", "Match final host db1*",
]
ROUTING = [
    "ProxyJump gate", "ProxyJump ops@gate", "ProxyJump relay,gate", "ProxyJump gate:2,relay,gate",
    "ProxyJump none", "ProxyJump ops@db1", "ProxyCommand nc %h %p", "ProxyCommand ssh gate nc %h %p",
    "ProxyCommand ssh -A -i /a -o Port=2 -W %h:%p gate", "ProxyCommand ssh -N gate nc %h %p",
    f"ProxyJump {'x' * 90}%n",
]
SETTINGS = [
    "User ops", f"User {USER}", "Port 2", "Port 22", "HostName %h", "HostName %h.example",
    "ForwardAgent yes", "ForwardAgent True", "ForwardAgent no", "ForwardAgent /agent",
    "IdentityFile /a", "IdentityFile /b", "CertificateFile /a", "SendEnv A", "SendEnv B",
    "LocalForward 80 x:1", "RemoteForward 80 x:1", "DynamicForward 80", "ClearAllForwardings yes",
    "ClearAllForwardings no", "CanonicalizeHostname always", "CanonicalDomains lab",
]


def explain(config, host):
    """Yields the conditions, the route's wording and the hops of each case."""
    for conditions, route, hops in read_cases(hostcheck("explain", host, config=config).stdout):
        yield conditions, route.removesuffix(f" -> {host}"), hops


def values(hops, at):
    """Returns each option's list of values, with their citations."""
    hop, found = hops[at], {}
    runs_netcat = at > 0 and any(value.endswith(" nc %h %p") for _, value, _ in hops[at - 1].settings)
    clears = [value for option, value, _ in hop.settings if option == "ClearAllForwardings"]
    opens = clears == ["no"] if clears else at == 0 or runs_netcat
    for option, value, citation in hop.settings:
        listed = found.setdefault(option, [])
        is_repeat = option in TUNNELS | {"IdentityFile", "CertificateFile"} and value in dict(listed)
        if not is_repeat and (opens or option not in TUNNELS):
            listed.append((value, citation))
    for option, value in [("User", hop.user), ("HostName", hop.host_name), ("Port", hop.port)]:
        found[option] = [(value, found[option][0][1] if option in found else "")]
    return found


def meaning(listed):
    return [{"True": "yes"}.get(value, value) for value, _ in listed]


def wording(listed):
    return " and ".join(value + citation for value, citation in listed) or "unset"


def changes(old_way, old_hops, way, hops):
    if old_way != way:
        yield f"route: was {old_way}, now {way}"
    pairs = [("", 0, 0)]
    if not any(each.startswith(("a loop", "endless")) for each in (old_way, way)):
        for name in {hop.name for hop in hops}:
            positions = [[at for at in range(1, len(route)) if route[at].name == name]
                         for route in (old_hops, hops)]
            pairs += [(f" at {name}", *pair) for pair in zip(*positions)]
    for suffix, old_at, at in pairs:
        old_values, new_values = values(old_hops, old_at), values(hops, at)
        for option in {*old_values, *new_values}:
            was, now = old_values.get(option, []), new_values.get(option, [])
            if meaning(was) != meaning(now):
                yield f"{option}{suffix}: was {wording(was)}, now {wording(now)}"


def read_diff(lines):
    """Yields each change with one of its hosts, and that host's conditions."""
    assert lines == sorted(lines, key=lambda line: (not line.startswith("route:"), line)), lines
    assert len({line.split(", for ")[0] for line in lines}) == len(lines), lines
    for line in lines:
        change, subjects = line.split(", for ")
        listed = [read_subject(each) for each in subjects.split(", ")]
        assert listed == sorted(listed, key=lambda subject: HOSTS.index(subject[0])), line
        for host, conditions in listed:
            yield change, host, conditions


def compare_with_model():
    done = hostcheck("diff", "saved", "hosts", "-v")
    *lines, last = done.stdout.splitlines()
    said, changed = list(read_diff(lines)), set()
    for host in HOSTS:
        sides = [list(explain(config, host)) for config in ("saved", "config")]
        questions = {question for side in sides for conditions, *_ in side for question in conditions}
        for answers in itertools.product([True, False], repeat=len(questions)):
            world = set(zip(questions, answers))
            [was], [now] = ([route for conditions, *route in side if conditions.items() <= world]
                            for side in sides)
            expected = sorted(set(changes(*was, *now)))
            actual = sorted(change for change, name, conditions in said
                            if name == host and conditions.items() <= world)
            assert actual == expected, f"for {host} in {world}, expected {expected}, but got {actual}"
            if expected:
                changed.add(host)

    assert (done.returncode, last) == (bool(changed), f"Compared 4 hosts: {len(changed)} changed."), done.stdout
    kinds = ["route:", " at gate:", "a loop", "endless", "(if ", "Forward at"]
    counts = Counter(kind for kind in kinds for line in lines if kind in line)
    return counts + Counter(unchanged=len(HOSTS) - len(changed))


def delete_shadowed(saved):
    shadowed = [heading.line for heading in shadowed_in(hostcheck("check", "hosts", config="saved").stdout)]
    write({"config": [line for number, line in enumerate(saved, 1) if number not in shadowed]})
    compared = hostcheck("diff", "saved", "hosts")
    is_unchanged = (compared.returncode, compared.stdout) == (0, "Compared 4 hosts: 0 changed.\n")
    assert is_unchanged, f"without lines {shadowed}: {compared}"
    return Counter(shadowed=len(shadowed))


def random_block(rng):
    kinds = rng.choices([ROUTING, SETTINGS], [1, 3], k=rng.randrange(1, 5))
    return [rng.choice(HEADINGS)] + [rng.choice(kind) for kind in kinds]


def random_edit(rng):
    """Returns a configuration before and after a block is moved, replaced or shortened."""
    blocks = [random_block(rng) for _ in range(rng.randrange(2, 10))]
    edited = list(blocks)
    block = edited.pop(rng.randrange(len(blocks)))
    edited.insert(rng.randrange(len(blocks)), rng.choice([block, block[:-1], random_block(rng)]))

    # Unless the jump hosts are let off at the top, nearly every route with a jump loops.
    top = rng.choice([[]] + [["Host gate relay", "ProxyJump none"]] * 3)
    return sum(blocks, top), sum(edited, top)


def compare(saved, present):
    write({"saved": saved, "config": present, "hosts": HOSTS})
    return compare_with_model() + delete_shadowed(saved)


def main():
    counts = try_seeds(1000, random_edit, compare)
    print(f"Compared {dict(counts)}")
    assert len(counts) == 8 and min(counts.values()) >= 5, "the edits are too tame to show much"


main()
