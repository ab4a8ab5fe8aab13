#!/usr/bin/env python3
"""Compares each choice of hosts with the output for all of them, on random configurations."""
import itertools
import re
from collections import Counter

from harness import hostcheck, try_seeds, write
from random_inputs import HOSTS, random_inputs, write_inputs

CHOICES = [chosen for size in range(1, 5) for chosen in itertools.combinations(HOSTS, size)]


def only(chosen, *arguments):
    done = hostcheck(*arguments, "-v", "--only", ",".join(reversed(chosen)))
    return done.returncode, done.stdout.splitlines()


def read_entries(lines):
    """Yields the kind, heading, detail and subject of each entry in a report's lists of hosts."""
    for line in lines[:-1]:
        if not line.startswith(" "):
            heading = line
            continue
        detail, subjects = line.rsplit(", for ", 1)
        for subject in subjects.split(", "):
            yield heading.split(": ")[1], heading, detail, subject


def names_in(subject):
    return set(subject.split(" (if ")[0].removesuffix(" alone").split(" with "))


def with_noun(count, noun):
    return f"{count} {noun}{'s' * (count != 1)}"


def compare_checks():
    command = ["check", "hosts", "--policy", "policy"]
    whole = list(read_entries(hostcheck(*command, "-v").stdout.splitlines()))
    hops = {host: set(re.findall(r"(?m)^(\S+) is ", hostcheck("explain", host).stdout)) for host in HOSTS}
    own = {host: set(read_entries(only([host], *command)[1])) for host in HOSTS}
    for host, entry in itertools.product(HOSTS, whole):
        kind, names = entry[0], names_in(entry[3])
        if kind in ("loop", "unfollowed", "clash") or names == {"web"}:  # web is never a jump host.
            assert (entry in own[host]) == (host in names), f"{entry}, with just {host}"
        elif entry in own[host]:
            assert names <= hops[host], f"{entry} isn't on a route to {host}"
        assert kind == "shadowed" or any(entry in each for each in own.values()), f"{entry} is lost"

    for chosen in CHOICES:
        kept = [entry for entry in whole if len(chosen) == 4 or any(entry in own[host] for host in chosen)]
        kinds = [kind for kind, _ in {entry[:2] for entry in kept}]
        notes = kinds.count("unfollowed")
        totals = [with_noun(len(kinds) - notes, "problem")] + [with_noun(notes, "note")] * (notes > 0)
        exit_code, lines = only(chosen, *command)
        assert list(read_entries(lines)) == kept, f"for {chosen}, expected {kept}, but got {lines}"
        assert lines[-1] == f"Checked {len(chosen)} of 4 hosts: {', '.join(totals)}.", lines
        assert exit_code == (len(kinds) > notes), f"{lines} exits with {exit_code}"
    return Counter((entry[0], entry in own[host]) for host in HOSTS for entry in whole)


def compare_diffs():
    """The choice has to be compared as an inventory of just those hosts is."""
    for chosen in CHOICES:
        write({"few": chosen})
        *lines, last = hostcheck("diff", "saved", "few", "-v").stdout.splitlines()
        last = f"Compared {len(chosen)} of 4 hosts: {last.split(': ')[1]}"
        compared = only(chosen, "diff", "saved", "hosts")
        assert compared == (bool(lines), lines + [last]), f"for {chosen}, got {compared}"


def compare(config, groups, policy):
    write_inputs(config, groups, policy)
    write({"saved": config[:-3]})
    counts = compare_checks()
    compare_diffs()
    return counts


def main():
    counts = try_seeds(200, random_inputs, compare)
    print(f"Entries by their kind, and whether they're shown: {dict(counts)}")
    assert len(counts) == 12 and min(counts.values()) >= 5, "the configurations are too tame to show much"


main()
