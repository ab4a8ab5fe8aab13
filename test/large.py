#!/usr/bin/env python3
"""Checks 5,000 hosts against 1,500 wildcard blocks in 50 files, with one mistake of each kind.

Then mends two of them, and compares the result with a copy. Both are also run with --only. Last, it
allows every site's gateway on one line, under a condition that differs from host to host, and then
with gateways whose own routes never end.
"""
import os
import shutil
import time

from harness import hostcheck, write
from outputs import headings_in

SITES, SERVICES, COPIES = 50, 25, 4


def timed(command, *arguments):
    started = time.monotonic()
    done = hostcheck("--ssh-dir", ".", command, *arguments, timeout=60)
    print(f"{command} took {time.monotonic() - started:.1f} s")
    return done


os.makedirs("sites", exist_ok=True)
hosts, policy = [], ["Hosts @production", "Require ForwardAgent no", "Together @production"]
for site in range(SITES):
    lines = [f"Host gate.site{site}", "ProxyJump none"]
    for service in range(SERVICES):
        names = [f"svc{service}-{copy}.site{site}" for copy in range(COPIES)]
        hosts += [f"{name} production" for name in names]
        lines += [f"Host svc{service}-*.site{site}", f"User svc{service}"]
        if service < 4:
            lines += [f"Host svc{service}-0*.site{site}", f"DynamicForward {2000 + site * 4 + service}"]
    lines += [f"Host *.site{site}", f"ProxyJump gate.site{site}"]
    write({f"sites/{site}.conf": lines})
    policy += [f"Hosts *.site{site}", f"Gateway gate.site{site}"]

write({"hosts": hosts, "policy": policy})
config = [
    "Host gate.site7", "ProxyJump svc0-0.site7",  # This is a loop, and shadows its ProxyJump none.
    "Host svc3-1.site9", "ProxyJump none",
    "Host svc5-2.site1", "ForwardAgent yes", "DynamicForward *:2000",
    "Host *", "Include sites/*.conf", "ForwardAgent no", "LocalForward /run/%n /run/service",
]
write({"config": config})

done = timed("check", "hosts", "--policy", "policy")
assert done.returncode == 1 and [(each.file, each.line, each.kind) for each in headings_in(done.stdout)] == [
    ("./sites/7.conf", 62, "loop"),
    ("policy", 23, "bypass"),
    ("policy", 2, "policy"),
    ("config", 7, "clash"),
    ("./sites/7.conf", 2, "shadowed"),
], done.stdout
assert done.stdout.endswith("\nChecked 5,000 hosts: 5 problems.\n"), done.stdout

whole = done.stdout
done = timed("check", "hosts", "--policy", "policy", "--only", "@production,!*.site49")
assert done.returncode == 1 and done.stdout == whole.replace("Checked", "Checked 4,900 of"), done.stdout
done = timed("check", "hosts", "--policy", "policy", "--only", "*.site49")
assert (done.returncode, done.stdout) == (0, "Checked 100 of 5,000 hosts: 0 problems.\n"), done.stdout

shutil.copytree("sites", "old/sites", dirs_exist_ok=True)
write({"old/config": config})
write({"config": config[4:] + ["Compression yes"]})
done = timed("diff", "old/config", "hosts", "-v")
*lines, last = done.stdout.splitlines()
counts = {change: len(names.split(", ")) for change, names in (line.split(", for ") for line in lines)}
assert done.returncode == 1 and last == "Compared 5,000 hosts: 5,000 changed.", last + done.stderr
assert counts == {
    "route: was a loop -> gate.site7, now gate.site7": 1,
    "route: was a loop -> svc0-0.site7 -> gate.site7, now gate.site7": 99,
    "route: was direct, now gate.site9": 1,
    "ProxyJump: was none (old/config:4), now gate.site9 (./sites/9.conf:62)": 1,
    "Compression: was unset, now yes (config:8)": 5000,
    **{f"Compression at gate.site{site}: was unset, now yes (config:8)": 100 - (site == 9)
       for site in range(SITES) if site != 7},
}, counts

done = timed("diff", "old/config", "hosts", "--only", "@production,!*.site49")
assert done.stdout.endswith("\nCompared 4,900 of 5,000 hosts: 4,900 changed.\n"), done.stdout + done.stderr

# A hundred hosts bypass all fifty gateways.
write({"config": ['Match exec "nc -z %h %p"', "ConnectTimeout 5", "Host *.site9", "ProxyJump none",
                  "Host *", "Include sites/*.conf"]})
write({"policy": ["Hosts @production", "Gateway " + " ".join(f"gate.site{site}" for site in range(SITES))]})
done = timed("check", "hosts", "--policy", "policy")
assert done.returncode == 1 and done.stdout.startswith("policy:2: bypass"), done.stdout + done.stderr
assert done.stdout.splitlines()[1].endswith(".site9 and 95 more"), done.stdout
assert done.stdout.splitlines()[2].startswith("./sites/9.conf:2: shadowed"), done.stdout

# Each gateway's own route now has some eighty hops before its names are too long.
write({"config": ["Host *gate.site*", "ProxyJump gw.%h", "Host *", "Include sites/*.conf"], "hosts": hosts[:1]})
done = timed("check", "hosts", "--policy", "policy")
assert done.returncode == 1 and done.stdout.startswith("config:2: loop: each jump host needs"), done.stdout
