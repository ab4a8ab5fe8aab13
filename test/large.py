#!/usr/bin/env python3
"""Checks 5,000 hosts against 1,500 wildcard blocks in 50 files, with one mistake of each kind."""
import os
import subprocess
import time

SITES, SERVICES, COPIES = 50, 25, 4


def write(path, lines):
    with open(path, "w") as file:
        file.write("\n".join(lines) + "\n")


os.makedirs("sites", exist_ok=True)
hosts, policy = [], ["Hosts @production", "Require ForwardAgent no", "Together @production"]
for site in range(SITES):
    lines = [f"Host gate.site{site}", "ProxyJump none"]
    for service in range(SERVICES):
        names = [f"svc{service}-{copy}.site{site}" for copy in range(COPIES)]
        hosts += [f"{name} production" for name in names]
        lines += [f"Host svc{service}-*.site{site}", f"User svc{service}"]
        if service < 4:
            lines += [f"Host svc{service}-0*.site{site}", f"DynamicForward {2000 + site * 4 + service}"]
    lines += [f"Host *.site{site}", f"ProxyJump gate.site{site}"]
    write(f"sites/{site}.conf", lines)
    policy += [f"Hosts *.site{site}", f"Gateway gate.site{site}"]

write("hosts", hosts)
write("policy", policy)
write("config", [
    "Host gate.site7", "ProxyJump svc0-0.site7",  # This is a loop, and shadows its ProxyJump none.
    "Host svc3-1.site9", "ProxyJump none",
    "Host svc5-2.site1", "ForwardAgent yes", "DynamicForward *:2000",
    "Host *", "Include sites/*.conf", "ForwardAgent no", "LocalForward /run/%n /run/service",
])

started = time.monotonic()
done = subprocess.run(
    [os.environ["PROGRAM"], "-F", "config", "--ssh-dir", ".", "--local-user", "ann",
     "check", "hosts", "--policy", "policy"],
    capture_output=True, text=True, timeout=60)
print(f"{len(hosts)} hosts took {time.monotonic() - started:.1f} s")

headings = [line.split(": ")[:2] for line in done.stdout.splitlines() if not line.startswith(" ")]
assert done.returncode == 1 and headings == [
    ["./sites/7.conf:62", "loop"],
    ["policy:23", "bypass"],
    ["policy:2", "policy"],
    ["config:7", "clash"],
    ["./sites/7.conf:2", "shadowed"],
    ["Checked 5,000 hosts", "5 problems."],
], done.stdout + done.stderr
