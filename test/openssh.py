"""What the comparisons with OpenSSH share.

`ssh -G` prints a host's settings without connecting. With -v it also prints the command that it
would run for a jump host, and running that with -G gives the next hop. So does running a ProxyCommand
that begins with ssh.
"""
import re
import shlex
import shutil

from harness import run, skip


def skip_unless_installed(build=""):
    # Other versions differ in a few corners, such as which Match lines ask for a second pass.
    if not shutil.which("ssh") or not re.search(rf"OpenSSH_9\.2.*{build}", run("ssh", "-V").stderr):
        skip(f"OpenSSH 9.2 {build}".strip() + " isn't installed")


def ask_ssh(*arguments, env=None):
    return run("ssh", "-G", "-F", "config", *arguments, env=env)


def read_settings(done):
    """Returns each option's list of values from a run of `ssh -G`. One that failed has none."""
    settings = {}
    for line in done.stdout.splitlines():
        option, _, value = line.partition(" ")
        settings.setdefault(option.lower(), []).append(value)
    return settings


def login(settings):
    """Words it as explain does."""
    return f"{settings['user'][0]}@{settings['hostname'][0]}, port {settings['port'][0]}"


def jump_arguments(done):
    """Returns the arguments that a run with -v would give ssh for a ProxyJump, or None."""
    command = re.search(r"implicit ProxyCommand from ProxyJump: \S+ (.*)", done.stderr)
    return command and command[1]


def route_by_ssh(host):
    """Returns each hop's settings from the destination outward, or None for a loop."""
    hops, earlier_runs, arguments = [], [], [host]
    while arguments not in earlier_runs:
        earlier_runs.append(arguments)
        done = ask_ssh("-v", *arguments)
        if "jumphost loop" in done.stderr:
            return None
        assert done.returncode == 0, done.stderr
        values = read_settings(done)
        hops.append(values)
        proxy = re.match("ssh (.*)", values.get("proxycommand", [""])[0])
        command = jump_arguments(done) or (proxy and proxy[1])
        if not command:
            return hops
        tokens = {"h": values["hostname"][0], "p": values["port"][0], "r": values["user"][0]}
        arguments = shlex.split(re.sub("%(.)", lambda token: tokens[token[1]], command))
    return None
