"""Reads what check and explain print."""
import re
from collections import namedtuple

Heading = namedtuple("Heading", "file line kind text")

# `subject` is one item of a list of hosts, such as `a with b (if exec "vpn" fails)`.
Entry = namedtuple("Entry", "heading detail subject")

Case = namedtuple("Case", "conditions route hops")

# `settings` has an option, a value and a citation for each setting in effect.
Hop = namedtuple("Hop", "name user host_name port settings")


def read_report(report):
    """Returns each entry of the report's lists of hosts, in order."""
    entries = []
    for line in report.splitlines()[:-1]:
        if line.startswith(" "):
            detail, subjects = line.rsplit(", for ", 1)
            entries += [Entry(heading, detail, subject) for subject in subjects.split(", ")]
        else:
            file, number, kind, text = re.fullmatch(r"(.*?):(\d+): (\w+): (.*)", line).groups()
            heading = Heading(file, int(number), kind, text)
    return entries


def headings_in(report):
    """Returns those that have a list of hosts."""
    return list(dict.fromkeys(entry.heading for entry in read_report(report)))


def shadowed_in(report):
    return [heading for heading in headings_in(report) if heading.kind == "shadowed"]


def read_subject(subject):
    """Returns what comes before any conditions, and whether each of those succeeds."""
    name, conditions = re.fullmatch(r"(.*?)(?: \(if (.*)\))?", subject).groups()
    parts = [part.rsplit(" ", 1) for part in conditions.split(" and ")] if conditions else []
    return name, {question: answer == "succeeds" for question, answer in parts}


def hosts_in(subject):
    """Returns its host, or both hosts of a clash between two sessions."""
    return read_subject(subject)[0].removesuffix(" alone").split(" with ")


def read_cases(explained):
    cases = []
    for case in explained.split("\n\n"):
        first, *lines = case.splitlines()
        title, route = first.rsplit(": ", 1)
        hops = []
        for line in lines:
            if login := re.fullmatch(r"(\S+) is (\S+)@(\S+), port (\d+)", line):
                hops.append(Hop(*login.groups(), []))
            else:
                hops[-1].settings.append(re.fullmatch(r"  (\S+) (.*)( \(.+\))", line).groups())
        cases.append(Case(read_subject(title)[1], route, hops))
    return cases
