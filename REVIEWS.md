# Reviews

## 2027-01-08, at 95a707a
I read the code and its claims, and tried the built program, with OpenSSH 9.2's `ssh -G` as the judge. These behaved as they should: odd `--only` lists, the spellings of `-o SessionType`, Unicode blanks in a line, saved copies in oddly named folders, an inventory from a pipe, a full disk, and test/large.py's 5,000 hosts. I found no bug in `--only` itself.

Below, each command is run with `-F config --local-user ann`. Unless it says otherwise, `hosts` has the one line `db1.prod prod`.

### Bugs, worst first
**1. `diff` and `Require` miss a change of quotes that changes the value.**
- Input: old/config has `SetEnv OPTS="-x TERM=xterm"`, and config has `SetEnv OPTS=-x TERM=xterm`. Run `diff old/config hosts`.
- Right: 1 changed, and exit 1. ssh set one variable, and now sets two. NOTES.md says that values are compared as they're written, and rule 10 that such a host counts as changed.
- Got: `Compared 1 host: 0 changed.`, and exit 0.
- It's the same when `UserKnownHostsFile "/home/Ann Lee/known_hosts"` loses its quotes, and so names two other files. That configuration also passes `Require UserKnownHostsFile "/home/Ann Lee/known_hosts"`. When `IdentityFile "~/my keys/id"` loses its quotes, ssh refuses the whole file, and `diff` still says 0 changed.

**2. A production host that's listed by its `ssh://` address passes, though it bypasses its gateway.**
- Input: hosts has `ssh://db1.prod:2222 prod`, and policy has `Hosts @prod` and `Gateway gate`. Run `check hosts --policy policy` with:

      Host db* gate
        ProxyJump none
      Host *
        ProxyJump gate

- Right: a bypass, or a refusal of the inventory's line. README.md asks for a name "as you'd give it to ssh", and allows `:` and `/`. `ssh -G ssh://db1.prod:2222` gives db1.prod, port 2222, with no jump host. So this breaks rule 5.
- Got: `Checked 1 host: 0 problems.`, with no note, and exit 0. `explain` says `Route: gate -> ssh://db1.prod:2222`, on port 22.

**3. `Require` fails a command that's written exactly as it's required, and passes a broken one.**
- Input: config has `ProxyCommand sh -c "aws ssm start-session --target %h"`. policy has `Hosts @prod`, and then `Require` followed by that same line. Run `check hosts --policy policy`.
- Right: no problem, since `Require` compares values as they're written.
- Got: `policy: ProxyCommand must be sh -c aws ssm start-session --target %h`, and exit 1. With the quotes taken out of config, so that aws gets no arguments, it exits with 0. `ProxyCommand ssh -W "[%h]:%p" gate` fails its own `Require` too.

**4. A configuration that begins with a byte order mark passes, though ssh refuses it.**
- Input: `printf '\xef\xbb\xbfHost db1.prod\n ProxyJump gate\n' > config`, as some editors save it. Run `check hosts`, or `diff` against a copy without the mark.
- Right: exit 2, at config:1. ssh stops with `Bad configuration option: \357\273\277host`, so no setting takes effect and no login works. README.md says that an unknown option is refused, and NOTES.md that the format is 9.2's.
- Got: `Checked 1 host: 0 problems.` and `Compared 1 host: 0 changed.`, each with exit 0.

**5. One jump host whose name grows makes a large check take minutes.**
- Input: the files that test/large.py leaves, with `Host *.site*` and `ProxyJump gw.%h` put at the top of config. Run `--ssh-dir . check hosts --policy policy`.
- Right: the loop, in seconds. It's the kind of mistake that the checker is for, and README.md gives a second or two for this size. An ordinary loop in its place, `ProxyJump gw.site0`, takes 3 s, even with a `Match exec` added.
- Got: the right report after 83 s and 384 MB, or after 132 s with that one `Match exec`. With `--only svc0-0.site0` it took 85 s, and `diff` took 31 s. Those were timed three at a time, on four cores.

### Gaps for the owner to decide
I tried each of these. They aren't counted as bugs, since README.md or NOTES.md allows them, or an owner could fairly want them.
- **An edit can go unseen by `diff`.** Copy ~/.ssh to new/, edit new/conf.d/a, and run `-F new/config --ssh-dir new diff ~/.ssh/config hosts`, much as README.md's example does. If the configuration says `Include ~/.ssh/conf.d/*`, both sides read the unedited file, and it prints 0 changed. An absolute Include is shared in the same way. Neither gets a warning.
- **A mistyped `--ssh-dir` passes.** With a folder that doesn't exist and no policy, the sample gets 0 problems, one `unmatched` note and exit 0. `--only` hides even that note.
- **A saved copy without its included files gets no warning.** `diff <(cat config) hosts` reports every included setting as new.
- **People who split an inventory by `--only` can all pass while the whole check fails.** A shadowed line for an unused gateway is shown to none of them. This is NOTES.md's open question.
- **`--only b,c` doesn't say that b clashes with c,** if a takes the same port first. It says `b with a, c with a`, which sends their owner to someone else's host.
- **Another person's host can stop `check --only`.** One with thirteen conditions gives exit 2, though it wasn't chosen.
- **A route through nc passes though it can't work,** if the jump host's own block has `SessionType none` or a `RemoteCommand`.
- **A line is called shadowed though a jump host uses it,** if only an `unfollowed` command, such as `ssh -J inner -W %h:%p gate`, reaches that host.
- **A host in a misspelled group escapes the policy.** `db2.prod prdo` passes with a direct route.
