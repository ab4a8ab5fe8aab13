#!/usr/bin/env python3
"""Compares each choice of hosts with the output for all of them, on random configurations."""
import itertools
from collections import Counter

from harness import hostcheck, try_seeds, write
from outputs import hosts_in, read_cases, read_report
from random_inputs import HOSTS, random_inputs, write_inputs

CHOICES = [chosen for size in range(1, 5) for chosen in itertools.combinations(HOSTS, size)]


def only(chosen, *arguments):
    return hostcheck(*arguments, "-v", "--only", ",".join(reversed(chosen)))


def with_noun(count, noun):
    return f"{count} {noun}{'s' * (count != 1)}"


def compare_checks():
    command = ["check", "hosts", "--policy", "policy"]
    whole = read_report(hostcheck(*command, "-v").stdout)
    hops = {host: {hop.name for case in read_cases(hostcheck("explain", host).stdout) for hop in case.hops}
            for host in HOSTS}
    own = {host: set(read_report(only([host], *command).stdout)) for host in HOSTS}
    for host, entry in itertools.product(HOSTS, whole):
        kind, names = entry.heading.kind, set(hosts_in(entry.subject))
        if kind in ("loop", "unfollowed", "clash") or names == {"web"}:  # web is never a jump host.
            assert (entry in own[host]) == (host in names), f"{entry}, with just {host}"
        elif entry in own[host]:
            assert names <= hops[host], f"{entry} isn't on a route to {host}"
        assert kind == "shadowed" or any(entry in each for each in own.values()), f"{entry} is lost"

    for chosen in CHOICES:
        kept = [entry for entry in whole if len(chosen) == 4 or any(entry in own[host] for host in chosen)]
        kinds = [heading.kind for heading in {entry.heading for entry in kept}]
        notes = kinds.count("unfollowed")
        totals = [with_noun(len(kinds) - notes, "problem")] + [with_noun(notes, "note")] * (notes > 0)
        done = only(chosen, *command)
        assert read_report(done.stdout) == kept, f"for {chosen}, expected {kept}, but got {done.stdout}"
        assert done.stdout.splitlines()[-1] == f"Checked {len(chosen)} of 4 hosts: {', '.join(totals)}.", done
        assert done.returncode == (len(kinds) > notes), done
    return Counter((entry.heading.kind, entry in own[host]) for host in HOSTS for entry in whole)


def compare_diffs():
    """The choice has to be compared as an inventory of just those hosts is."""
    for chosen in CHOICES:
        write({"few": chosen})
        *lines, last = hostcheck("diff", "saved", "few", "-v").stdout.splitlines()
        last = f"Compared {len(chosen)} of 4 hosts: {last.split(': ')[1]}"
        done = only(chosen, "diff", "saved", "hosts")
        compared = done.returncode, done.stdout.splitlines()
        assert compared == (bool(lines), lines + [last]), f"for {chosen}, got {compared}"


def compare(config, groups, policy):
    write_inputs(config, groups, policy)
    write({"saved": config[:-3]})
    counts = compare_checks()
    compare_diffs()
    return counts


def main():
    counts = try_seeds(200, random_inputs, compare)
    print(f"Entries by their kind, and whether they're shown: {dict(counts)}")
    assert len(counts) == 12 and min(counts.values()) >= 5, "the configurations are too tame to show much"


main()
