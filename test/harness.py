"""What all of the scripts share: writing files, running the built program and trying many seeds."""
import os
import pwd
import random
import subprocess
import sys
from collections import Counter

USER = pwd.getpwuid(os.getuid()).pw_name  # ssh can't be told to take another local user.


def skip(reason):
    with open(os.environ["SKIP_FILE"], "w") as file:
        file.write(reason)
    sys.exit()


def write(files):
    for path, lines in files.items():
        with open(path, "w") as file:
            file.write("\n".join(lines) + "\n")


def run(*command, **options):
    return subprocess.run(command, capture_output=True, text=True, stdin=subprocess.DEVNULL, **options)


def hostcheck(*arguments, config="config", exit_codes=(0, 1), timeout=None):
    done = run(os.environ["PROGRAM"], "-F", config, "--local-user", USER, *arguments, timeout=timeout)
    assert done.returncode in exit_codes, f"{arguments} exits with {done.returncode}: {done.stderr}"
    return done


def try_seeds(rounds, draw, compare):
    """Passes each tuple that `draw` makes to `compare`, and adds up the Counters that it returns.

    $ROUNDS replaces the number of rounds.
    """
    counts = Counter()
    for seed in range(int(os.environ.get("ROUNDS", rounds))):
        inputs = draw(random.Random(seed))
        try:
            counts += compare(*inputs)
        except AssertionError as error:
            sys.exit("\n".join([f"seed {seed}: {error}", *map(str, inputs)]))
    return counts
