#!/usr/bin/env python3
"""Compares CanonicalizeHostname with OpenSSH itself, for each set of names that DNS could have.

ssh is given a fake resolver, so nothing is really looked up.
"""
import itertools
import os
import shutil
import sys

from harness import hostcheck, run, skip, write
from openssh import ask_ssh, read_settings, skip_unless_installed
from outputs import read_cases

# It finds the names in $FOUND, each of which has a space on both sides.
RESOLVER = r"""
#define _GNU_SOURCE
#include <dlfcn.h>
#include <netdb.h>
#include <stdio.h>
#include <stdlib.h>
#include <string.h>

int getaddrinfo(const char *name, const char *port, const struct addrinfo *hints, struct addrinfo **out) {
    __typeof__(getaddrinfo) *real = dlsym(RTLD_NEXT, "getaddrinfo");
    if (hints->ai_flags & AI_NUMERICHOST) return real(name, port, hints, out);
    char word[300];
    snprintf(word, sizeof word, " %s ", name);
    return strcasestr(getenv("FOUND"), word) ? real("127.0.0.1", port, hints, out) : EAI_NONAME;
}
"""
CHOICES = [
    ["CanonicalizeHostname yes", "CanonicalizeHostname always"],
    ["", "ProxyJump none", "ProxyCommand none", "ProxyJump gate", "ProxyCommand nc"],
    ["", "CanonicalizeFallbackLocal no"],
    ["", "CanonicalizeMaxDots 0"],
    ["", "HostName DB.x", "HostName db.two.", "HostName 10.1"],
]
REST = ["CanonicalDomains one two", "Host *.one", "Port 1", "Host *.two", "Port 2"]
WORLDS = [[], ["db.one", "db.x.one"], ["db.two", "db.x.two"], ["db.one", "db.x.one", "db.two"]]


def machine_by_ssh(world):
    """Returns None if ssh gives up."""
    found = "".join(f" {name}. " for name in world)
    done = ask_ssh("db", env={**os.environ, "LD_PRELOAD": f"{os.getcwd()}/resolver.so", "FOUND": found})
    if "Could not resolve host" in done.stderr:
        return None
    assert done.returncode == 0, done.stderr
    settings = read_settings(done)
    return settings["hostname"][0], settings["port"][0]


def machines_by_hostcheck(cases, world):
    """Returns the machine of each case that agrees with the world."""
    return [(case.hops[0].host_name, case.hops[0].port) for case in cases
            if all((question.removeprefix("looking up ") in world) == succeeds
                   for question, succeeds in case.conditions.items())]


def differences():
    for lines in itertools.product(*CHOICES):
        write({"config": ["Host db", *lines, *REST]})
        cases = read_cases(hostcheck("explain", "db").stdout)
        for world in WORLDS:
            expected, actual = machine_by_ssh(world), machines_by_hostcheck(cases, world)
            if expected and actual != [expected]:
                yield f"{lines}, with {world} in DNS: ssh says {expected}, and hostcheck says {actual}"


skip_unless_installed()
if sys.platform != "linux" or not shutil.which("cc"):
    skip("the fake resolver needs Linux and a C compiler")
write({"resolver.c": [RESOLVER]})
compiled = run("cc", "-shared", "-fPIC", "resolver.c", "-o", "resolver.so", "-ldl")
assert compiled.returncode == 0, compiled.stderr
sys.exit("\n".join(differences()) or None)
