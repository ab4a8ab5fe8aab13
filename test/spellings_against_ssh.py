#!/usr/bin/env python3
"""Compares how lines are read with OpenSSH itself, on many spellings of each."""
import itertools
import os
import re
import shlex
import string
import sys

from harness import hostcheck, run, write
from openssh import ask_ssh, jump_arguments, login, read_settings, skip_unless_installed


def explain(lines):
    """Returns what the checker prints for db, or None if it refuses the lines."""
    write({"config": lines})
    done = hostcheck("explain", "db", exit_codes=(0, 2))
    return done.stdout if done.returncode == 0 else None


def compare_users(lines):
    """If ssh takes the lines, the checker must too, and find the same user."""
    explained = explain(lines)
    done = ask_ssh("db")
    if done.returncode == 0:
        user = read_settings(done)["user"][0]
        if f"db is {user}@" not in (explained or ""):
            yield f"{lines}: ssh logs in as {user}, and the checker says {explained!r}"


def headings():
    keywords = ["Host ", "Match host ", "Match=host=", '"Match" "host" = ', "Match !host\t"]
    patterns = ["db", '"db"', "'db'", 'd"b"', "d'b'", "web,'db'", '"x y,db"', "*,!'db'", r"d\b",
                r"x\ y,db", "x=y", '"x=y,db"', "db#x", '"d"b', '"#x,db"']
    ends = ["", " # it's old", " user *", " !user='*'", '="originalhost"d?']
    for parts in itertools.product(keywords, patterns, ends):
        yield from compare_users(["".join(parts), "User matched"])


def controls():
    """A NUL is refused, and so is a form feed or a CR inside a line. The rest are read as ssh does."""
    lines = ["Host{}db", "Host {}db", "Host={}db", "Host db{}", "Host db{}x", "Host x {} db",
             "Match host{}db", "Match host {}db", "Match host db{}", "Match host db{}user *"]
    for template, code in itertools.product(lines, [*range(32), 127]):
        line = template.format(chr(code))
        if not re.search(r"\0|[\f\r].", line):
            yield from compare_users([line, "User matched"])
        elif explain([line]) is not None:
            yield f"{line!r} should be refused"


def includes():
    """Each file adds a key that's named after it, which shows the files that are read, in order."""
    os.makedirs("files/top/a/b", exist_ok=True)
    names = ["x", "_x", "^x", ".x", "[", "]x", "a-x", "a/x", "a/_x", "a/.x", "a/b/x"]
    write({f"files/top/{name}": [f"IdentityFile /{name}"] for name in names})
    parts = ["*", "?x", ".*", "x", "a", "[^_]*", "[!_]*", "[_^]x", "[]^]x", "[[^]*", "[", "[^]x",
             r"\[^*", "[a-z]*", "[[:alpha:]]", "{a,x}", "**", ".", "..", ""]
    for pattern in parts + ["/".join(pair) for pair in itertools.product(parts[:-3], parts)]:
        explained = explain([f"Include {os.getcwd()}/files/top/{pattern}"])
        keys = re.findall(r"(?m)^  IdentityFile (\S+)", explained or "")
        wanted = [key for key in read_settings(ask_ssh("db")).get("identityfile", []) if key.startswith("/")]
        if keys != wanted or not explained:
            yield f"Include {pattern}: ssh reads {wanted}, and the checker reads {keys}"


def keywords():
    """A keyword is refused just when ssh refuses it, whichever files it and IgnoreUnknown are in."""
    names = ["ProxyJmp", "vendorMODE", "Hosts", "COMPRESSION", "KeepAlive", "UseRoaming"]
    lists = ["other", "VendorMode", "x,VENDOR*", "*,!vendor?ode", "!x", "vendor", '"x, vendormode"',
             "x vendormode"]
    include = f"Include {os.getcwd()}/part"
    for name, patterns in itertools.product(names, lists):
        option, ignore = f"{name} yes", f"IgnoreUnknown {patterns}"
        for lines, part in [([ignore, "Host other", option], []), ([option, ignore], []),
                            ([ignore, "Host other", include], [option]), ([include, ignore], [option]),
                            ([include, option], [ignore]), ([option, include], [ignore])]:
            write({"part": part})
            is_refused = explain(lines) is None
            if is_refused != (ask_ssh("db").returncode != 0):
                yield f"{lines} with {part}: only {'the checker' if is_refused else 'ssh'} refuses it"


def names():
    """A name is taken, in the inventory and by explain, just when ssh takes it for the host itself."""
    starts = ["", "ssh://", "SSH://", "ssh:/", "ssh:", "//", "scp://", "sftp://", "xssh://", "-"]
    for parts in itertools.product(starts, ["", "bo@"], ["db", "db.", "ssh"], ["", ":2", "/", ":2/"]):
        name = "".join(parts)
        write({"config": [], "hosts": [name]})
        is_itself = read_settings(ask_ssh(name)).get("host") == [name]
        for command in [("check", "hosts"), ("explain", name)]:
            if hostcheck(*command, exit_codes=(0, 2)).returncode != (0 if is_itself else 2):
                yield f"{name}: {command[0]} should {'take' if is_itself else 'refuse'} it"


def settings_by_ssh(*arguments):
    settings = read_settings(ask_ssh(*arguments))
    return {(option, value.lower()) for option in settings for value in settings[option]}


def flags():
    """If a ProxyCommand is followed, the hop's settings have to be those that ssh -W gives it."""
    write({"key": []})
    singles = [f"-{letter}" for letter in string.ascii_letters + "46"]
    pairs = [f"-{a}{b}" for a, b in itertools.permutations("46AaCqv", 2)]
    values = [f"{flag} {value}" for flag in singles for value in ("key", "2")]
    own = ["Host gate", "ForwardX11 yes", "ForwardAgent yes", "AddressFamily inet6"]
    rivals = [("-A", "-o ForwardAgent=no"), ("-a", "-oForwardAgent=yes"), ("-6", "-o AddressFamily=inet"),
              ("-q", "-o LogLevel=ERROR"), ("-v", "-o LogLevel=ERROR"), ("-C", "-o compression=no"),
              ("-x", "-o ForwardX11=yes"), ("-l bo", "-o User=cy"), ("-p 2", "-Co 'Port 3'"),
              ("-o KeepAlive=no", "-o ' TCPKeepAlive = yes # on'")]
    options = [" ".join(order) for pair in rivals for order in itertools.permutations([*pair, "gate"])]
    options += ["bo@gate -o User=cy", "-o User=cy bo@gate"]
    runs = [f"{flag} gate" for flag in singles + pairs + values] + options
    for given, form, lines in itertools.product(runs, ["-W %h:%p", "nc %h %p"], [[], own]):
        command = f"ssh {given} {form}"
        _, is_followed, hop = explain(["Host db", f"ProxyCommand {command}", *lines]).partition("\ngate is ")
        if given in options and not is_followed:
            yield f"{command} should be followed"
        if not is_followed or given == "-i 2 gate":  # ssh skips a key that doesn't exist.
            continue
        actual = settings_by_ssh(*shlex.split(given), "-W", "db:22")
        write({"config": re.findall(r"(?m)^  (.*) \(config", hop)})
        if differences := actual ^ settings_by_ssh("-W", "db:22", "gate"):
            yield f"{command}: ssh and the checker differ in {sorted(differences)[:2]}"


def logins_by_ssh():
    """Returns each hop of db's route, or None if ssh fails. A real shell splits each command."""
    logins, command = [], "-F config -v db"
    while command:
        done = run("sh", "-c", f"exec ssh -G {command.replace('[%h]:%p', 'x:22')}")
        if done.returncode != 0:
            return None
        logins.append(login(read_settings(done)))
        command = jump_arguments(done)
    return logins


def jumps():
    """The route has to be ssh's. The line is refused if ssh fails, or has a comma after its list."""
    lists = ["a", "a,b", "bo@a:2,b,c", '"a"', '"a,b"', "'a','b'", '"bo"@a', "none", "NONE", '"none"',
             "none,b", "NONE,b,c", "a,none", "bo@none,b", "ssh://bo@a:2/,b", "ssh://a.", "a.", "[::1]:2",
             '"x y"@a', "a,"]
    ends = ["", " # old", "#old", " x", " # old, gone", "#old,gone", " ,c", " x,c"]
    for written, end in itertools.product(lists, ends):
        explained = explain(["Host db", f"ProxyJump {written}{end}", "Host b none", "ProxyJump c"])
        actual = explained and re.findall(r"(?m)^\S+ is (.*)", explained)
        expected = None if "," in end else logins_by_ssh()
        if actual != expected:
            yield f"ProxyJump {written}{end}: the route should be {expected}, and is {actual}"


def quotes():
    """To diff and to Require, two values are the same just when ssh makes the same of them."""
    def meaning(line):
        write({"config": ["Host db", line]})
        found = logins_by_ssh() if line.startswith("ProxyJump") else settings_by_ssh("db")
        return found or line  # A line on which ssh fails is like no other.

    spellings = {
        "SetEnv": ["A=1 B=2", '"A=1" B="2"', 'A="1 B=2"', "'A=1 B=2'", r"A=1\ B=2", '"A=1  B=2"',
                   "A=1  B=2", r'A=\"1 B=2\"', """'A="1' 'B=2"'"""],
        "SendEnv": ["A", "A #B", 'A "#B"', "'A #B'", "A B", '"A B"'],
        "User": ["ops", '"ops"', "o'p's", """'"ops"'"""],
        "ProxyJump": ["none", '"none"', "a", "'a'", "bo@a", '"bo"@"a"', '"bo@a"', "a:2", '"a:2"',
                      "bo@a,b", '"bo@a",b'],
    }
    for option, values in spellings.items():
        meanings = {f"{option} {value}": meaning(f"{option} {value}") for value in values}
        for first, second in itertools.combinations(meanings, 2):
            write({"saved": ["Host db", first], "config": ["Host db", second], "hosts": ["db"],
                   "policy": ["Hosts db", f"Require {first}"]})
            is_same = meanings[first] == meanings[second]
            if hostcheck("diff", "saved", "hosts").stdout.endswith(" 0 changed.\n") != is_same:
                yield f"{first} and {second}: diff should {'not ' * is_same}tell them apart"
            if (": policy: " not in hostcheck("check", "hosts", "--policy", "policy").stdout) != is_same:
                yield f"{first} and {second}: Require should {'not ' * is_same}tell them apart"


skip_unless_installed()
comparisons = [headings, controls, includes, keywords, names, flags, jumps, quotes]
sys.exit("\n".join(wrong for compare in comparisons for wrong in compare()) or None)
