# Reviews

## 2027-01-08, at 95a707a
I read the code and its claims, and tried the built program, with OpenSSH 9.2's `ssh -G` as the judge. These behaved as they should: odd `--only` lists, the spellings of `-o SessionType`, Unicode blanks in a line, saved copies in oddly named folders, an inventory from a pipe, a full disk, and test/large.py's 5,000 hosts. I found no bug in `--only` itself.

Below, each command is run with `-F config --local-user ann`. Unless it says otherwise, `hosts` has the one line `db1.prod prod`.

### Bugs, worst first
**1. `diff` and `Require` miss a change of quotes that changes the value.**
- Input: old/config has `SetEnv OPTS="-x TERM=xterm"`, and config has `SetEnv OPTS=-x TERM=xterm`. Run `diff old/config hosts`.
- Right: 1 changed, and exit 1. ssh set one variable, and now sets two. NOTES.md says that values are compared as they're written, and rule 10 that such a host counts as changed.
- Got: `Compared 1 host: 0 changed.`, and exit 0.
- It's the same when `UserKnownHostsFile "/home/Ann Lee/known_hosts"` loses its quotes, and so names two other files. That configuration also passes `Require UserKnownHostsFile "/home/Ann Lee/known_hosts"`. When `IdentityFile "~/my keys/id"` loses its quotes, ssh refuses the whole file, and `diff` still says 0 changed.

**2. A production host that's listed by its `ssh://` address passes, though it bypasses its gateway.**
- Input: hosts has `ssh://db1.prod:2222 prod`, and policy has `Hosts @prod` and `Gateway gate`. Run `check hosts --policy policy` with:

      Host db* gate
        ProxyJump none
      Host *
        ProxyJump gate

- Right: a bypass, or a refusal of the inventory's line. README.md asks for a name "as you'd give it to ssh", and allows `:` and `/`. `ssh -G ssh://db1.prod:2222` gives db1.prod, port 2222, with no jump host. So this breaks rule 5.
- Got: `Checked 1 host: 0 problems.`, with no note, and exit 0. `explain` says `Route: gate -> ssh://db1.prod:2222`, on port 22.

**3. `Require` fails a command that's written exactly as it's required, and passes a broken one.**
- Input: config has `ProxyCommand sh -c "aws ssm start-session --target %h"`. policy has `Hosts @prod`, and then `Require` followed by that same line. Run `check hosts --policy policy`.
- Right: no problem, since `Require` compares values as they're written.
- Got: `policy: ProxyCommand must be sh -c aws ssm start-session --target %h`, and exit 1. With the quotes taken out of config, so that aws gets no arguments, it exits with 0. `ProxyCommand ssh -W "[%h]:%p" gate` fails its own `Require` too.

**4. A configuration that begins with a byte order mark passes, though ssh refuses it.**
- Input: `printf '\xef\xbb\xbfHost db1.prod\n ProxyJump gate\n' > config`, as some editors save it. Run `check hosts`, or `diff` against a copy without the mark.
- Right: exit 2, at config:1. ssh stops with `Bad configuration option: \357\273\277host`, so no setting takes effect and no login works. README.md says that an unknown option is refused, and NOTES.md that the format is 9.2's.
- Got: `Checked 1 host: 0 problems.` and `Compared 1 host: 0 changed.`, each with exit 0.

**5. One jump host whose name grows makes a large check take minutes.**
- Input: the files that test/large.py leaves, with `Host *.site*` and `ProxyJump gw.%h` put at the top of config. Run `--ssh-dir . check hosts --policy policy`.
- Right: the loop, in seconds. It's the kind of mistake that the checker is for, and README.md gives a second or two for this size. An ordinary loop in its place, `ProxyJump gw.site0`, takes 3 s, even with a `Match exec` added.
- Got: the right report after 83 s and 384 MB, or after 132 s with that one `Match exec`. With `--only svc0-0.site0` it took 85 s, and `diff` took 31 s. Those were timed three at a time, on four cores.

### Gaps for the owner to decide
I tried each of these. They aren't counted as bugs, since README.md or NOTES.md allows them, or an owner could fairly want them.
- **An edit can go unseen by `diff`.** Copy ~/.ssh to new/, edit new/conf.d/a, and run `-F new/config --ssh-dir new diff ~/.ssh/config hosts`, much as README.md's example does. If the configuration says `Include ~/.ssh/conf.d/*`, both sides read the unedited file, and it prints 0 changed. An absolute Include is shared in the same way. Neither gets a warning.
- **A mistyped `--ssh-dir` passes.** With a folder that doesn't exist and no policy, the sample gets 0 problems, one `unmatched` note and exit 0. `--only` hides even that note.
- **A saved copy without its included files gets no warning.** `diff <(cat config) hosts` reports every included setting as new.
- **People who split an inventory by `--only` can all pass while the whole check fails.** A shadowed line for an unused gateway is shown to none of them. This is NOTES.md's open question.
- **`--only b,c` doesn't say that b clashes with c,** if a takes the same port first. It says `b with a, c with a`, which sends their owner to someone else's host.
- **Another person's host can stop `check --only`.** One with thirteen conditions gives exit 2, though it wasn't chosen.
- **A route through nc passes though it can't work,** if the jump host's own block has `SessionType none` or a `RemoteCommand`.
- **A line is called shadowed though a jump host uses it,** if only an `unfollowed` command, such as `ssh -J inner -W %h:%p gate`, reaches that host.
- **A host in a misspelled group escapes the policy.** `db2.prod prdo` passes with a direct route.

## 2027-01-08, at 87152dc
I looked where the review above didn't: a policy together with conditions, ssh's second pass, lines that ssh refuses, and bytes that aren't UTF-8. Its five bugs still stand, since no code has changed.

With OpenSSH 9.2's `ssh -G` as the judge, I tried 25,000 random configurations of the less usual options. Deleting the shadowed lines never changed ssh's answer. Editing each one, to see whether `diff` missed it, turned up only the causes of bugs 4 and 5, and the StreamLocalBindMask exceptions in NOTES.md. test/against_ssh.py passed with 700 rounds, and test/policy_against_ssh.py with 250. Sets in an Include's pattern, a dangling link, `..` through a linked ~/.ssh, and a Host block for each of 5,000 hosts behaved as they should.

Commands are run as above, and with `--ssh-dir .`. Unless it says otherwise, `hosts` has the one line `db1.prod prod`.

### Bugs, worst first
**1. A Gateway line with several gateways makes a sound configuration take minutes, or be refused.**
- Input: policy has `Hosts @prod` and `Gateway gate1 gate2 gate3 gate4 gate5 gate6 gate7`. Run `check hosts --policy policy` with:

      Host *.prod
        ProxyJump gate1
      Host *
        CanonicalizeHostname yes
        CanonicalDomains a.example b.example c.example

- Right: 0 problems. The route goes through gate1 in each of the four cases that `explain db1.prod` shows, which is far below the limit in NOTES.md. Allowing more gateways can't make it worse.
- Got: `config:4: db1.prod has more than 4096 combinations of conditions to try`, and exit 2. With six gateways and 500 hosts it passes after 30 s, against 0.01 s with one.
- One `Match exec` with `%h` does the same. Put `Match exec "nc -z %h %p"` and `ConnectTimeout 5` at the top of the config that test/large.py leaves. Under its own policy that takes 7 s. Under just `Hosts @production` and one Gateway line, it takes 150 s with gate.site0 to gate.site3, wasn't done after 280 s with six, and is refused with twelve.

**2. A tunnel that either of two conditions turns on makes a check take many minutes.**
- Input: hosts has `db1 prod` to `db500 prod`, policy has `Together @prod`, and the file `tunnels` has `LocalForward /run/%n.sock /run/pg`. config has eight blocks, `Match exec c1` to `Match exec c8`. The first two have `Include tunnels`, and the others `IdentityFile k3` to `IdentityFile k8`. Run `check hosts --policy policy`.
- Right: 0 problems, in about a second. Each host has one tunnel, and README.md gives a second for 15,000. With `IdentityFile k2` in place of the second Include, it takes 0.7 s.
- Got: no answer when I stopped it after 450 s. It takes 79 s with no policy, and 55 s with the policy and seven blocks.

**3. Two tunnels on the same name and port don't clash under `AddressFamily inet6`.**
- Input: hosts has `a` and `b`, and policy has `Together a b`. config has `AddressFamily inet6` and `LocalForward ip6-localhost:8080 localhost:80`. Run `check hosts --policy policy`.
- Right: a clash, and exit 1. Both sessions listen on ip6-localhost:8080, which is Debian's usual name for ::1. NOTES.md says that a name overlaps itself, and rule 6 that I'm always told.
- Got: `Checked 2 hosts: 0 problems.`, and exit 0. Without the AddressFamily line, the clash is reported.

**4. `diff` misses a move that changes which variables are sent.**
- Input: old/config has the lines `Host *`, `SendEnv LANG`, `Match final` and `SendEnv -LANG`. config has the same two blocks, swapped. Run `diff old/config hosts`.
- Right: 1 changed, and exit 1. `ssh -G` shows no sendenv for the old one, and `sendenv LANG` for the new. README.md says that the order of an option that adds up matters.
- Got: `Compared 1 host: 0 changed.`, and exit 0.

**5. A CanonicalizeHostname that comes too late is taken to be in effect.**
- Input: config has `CanonicalDomains a.example`, `Match final` and `CanonicalizeHostname yes`. policy has `Hosts @prod` and `Require CanonicalizeHostname yes`. Run `check hosts --policy policy`.
- Right: a problem, and exit 1. The line never takes effect, and `ssh -G db1.prod` gives `canonicalizehostname false`. So this breaks rule 1.
- Got: `Checked 1 host: 0 problems.`, and exit 0. `explain` lists the line as a setting of the host. CanonicalizeMaxDots is misjudged in the same way.

**6. Some Match lines that stop ssh pass the check.**
- Input: config has `Match all host db*`, or `Match exec "test $(date +%H) -lt 18"`, and then `User u`. Run `check hosts`.
- Right: exit 2, at config:1. ssh stops with `'all' cannot be combined with other Match attributes`, or with `unknown key %H`, so no login works. NOTES.md says that a malformed line stops the check, and a Match line is one that the checker has to understand.
- Got: `Checked 1 host: 0 problems.`, with no note, and exit 0. `Host db* ""` is accepted too, though ssh refuses it.

**7. Bytes that aren't UTF-8 can hide a bypass, or a change.**
- Input: a file named `caf\xe9`, in Latin-1, has `ProxyJump none`. config has an Include of its whole path, in the same bytes, and then `Host *.prod` and `ProxyJump gate`. policy has `Hosts @prod` and `Gateway gate`. Run `check hosts --policy policy`.
- Right: a bypass, or a refusal of the Include. ssh reads the file and goes directly, so this breaks rule 5.
- Got: exit 0, with a false note that the Include `matches no file`, and with no note under `--only`. The file is read if a `*` finds it.
- `diff` also prints 0 changed when `IdentityFile /k/cl\xe9` becomes `IdentityFile /k/cl\xe8`.

### Gaps for the owner to decide
I tried each of these, and none gets a warning.
- **A host that's spelled in another case escapes a pattern.** With `Hosts *.prod` in the policy and `Host *.prod` in the configuration, `db2.PROD` matches neither. It passes, while ssh goes directly to db2.prod.
- **A check can pass while ssh refuses the whole configuration.** It does for `LocalForward 8080 db`, `LocalForward 8080 db:99999`, `Compression maybe` and `User ""`, for `UseKeychain yes` on Linux, and for an included file that others may write to.
- **A ProxyCommand that can't run still meets a Gateway rule.** Under bash, `exec ssh -W %h:%p gate` fails with `exec: not found`. `ssh -i %d/.ssh/id -W %h:%p gate` fails with `unknown key %d`.
- **`Require LocalForward …` is met by a tunnel that `ClearAllForwardings yes` drops.** `explain` lists that tunnel too.
- **One socket in two spellings doesn't clash.** `%d/pg` and the same path written out are one socket to ssh.
- **`diff` can miss a change of StreamLocalBindMask,** which sets who may use a tunnel's socket. ssh takes the last one, even from a block that doesn't match.
