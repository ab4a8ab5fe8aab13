"""What the comparisons with OpenSSH share.

`ssh -G` prints a host's settings without connecting. With -v it also prints the command that it
would run for a jump host, and running that with -G gives the next hop. So does running a ProxyCommand
that begins with ssh.
"""
import re
import shlex
import shutil

from harness import run, skip


def skip_unless_installed(build=""):
    # Other versions differ in a few corners, such as which Match lines ask for a second pass.
    if not shutil.which("ssh") or not re.search(rf"OpenSSH_9\.2.*{build}", run("ssh", "-V").stderr):
        skip(f"OpenSSH 9.2 {build}".strip() + " isn't installed")


def route_by_ssh(host):
    """Returns each hop's settings from the destination outward, or None for a loop."""
    hops, earlier_runs, arguments = [], [], [host]
    while arguments not in earlier_runs:
        earlier_runs.append(arguments)
        done = run("ssh", "-G", "-F", "config", "-v", *arguments)
        if "jumphost loop" in done.stderr:
            return None
        assert done.returncode == 0, done.stderr
        values = {}
        for line in done.stdout.splitlines():
            option, _, value = line.partition(" ")
            values.setdefault(option, []).append(value)
        hops.append(values)
        command = re.search(r"implicit ProxyCommand from ProxyJump: \S+ (.*)", done.stderr)
        command = command or re.match("ssh (.*)", values.get("proxycommand", [""])[0])
        if not command:
            return hops
        tokens = {"h": values["hostname"][0], "p": values["port"][0], "r": values["user"][0]}
        arguments = shlex.split(re.sub("%(.)", lambda token: tokens[token[1]], command[1]))
    return None
