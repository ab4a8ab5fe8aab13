# hostcheck

hostcheck finds mistakes in an OpenSSH client configuration that has grown too large to check by eye. It works out what ssh would do for each of your hosts, and reports settings that never take effect, jump hosts that loop, routes that bypass a gateway and tunnels that compete for a local port. It can also show what an edit changes for each host.

It only reads files. It opens no connection and runs no command.

## Checking a configuration
Build it with `stet release -o out/hostcheck`, and put out/ on your PATH.

A configuration full of wildcards doesn't say which hosts exist, so you list them in an *inventory*. Each line has a host's name, as you'd give it to ssh, and then any groups that it's in. These are the hosts in example/hosts:

    db1.prod      production databases
    db2.prod      production databases
    reports.prod  production
    build.lab

You may also write a *policy*. The one in example/policy says that production hosts must be reached through `gate` and have `ForwardAgent no`, and that you log in to the databases at the same time:

    Hosts @production
      Gateway gate
      Require ForwardAgent no

    Together @databases

Then `hostcheck check INVENTORY --policy POLICY` checks ~/.ssh/config and all that it includes. `-F` names another configuration, and `--ssh-dir` names the folder that its Include lines start from. The sample has one problem of each kind, which you can see by running this in the project's folder:

    $ hostcheck -F example/config --ssh-dir example check example/hosts --policy example/policy
    example/conf.d/10-defaults.conf:10: loop: relay.lab is its own jump host
      by ProxyJump relay.lab (example/conf.d/10-defaults.conf:10), for build.lab
    example/policy:2: bypass: the route must pass through gate
      it's direct, by ProxyJump none (example/conf.d/10-defaults.conf:2), for reports.prod
    example/policy:3: policy: ForwardAgent must be no
      it's yes (example/conf.d/10-defaults.conf:3), for reports.prod
    example/conf.d/20-hosts.conf:12: clash: LocalForward *:5432 localhost:5432 competes for its local address
      0.0.0.0:5432 is also taken by LocalForward 5432 localhost:5432 (example/conf.d/20-hosts.conf:9), for db2.prod with db1.prod
    example/conf.d/20-hosts.conf:6: shadowed: User dba never takes effect
      loses to User ops (example/conf.d/10-defaults.conf:6), for db1.prod, db2.prod
    Checked 4 hosts: 5 problems.

Each finding names the line at fault, and then up to five of the hosts that it affects. `-v` names them all, and `--help` lists the other options.

| Kind | What it means | Fails the check |
|-|-|-|
| `loop` | A route through jump hosts would never arrive. | yes |
| `bypass` | A host is reached without passing through its gateway. | yes |
| `policy` | A host doesn't have a value that the policy requires. | yes |
| `clash` | Two tunnels that are open at the same time want the same local address and port. | yes |
| `shadowed` | A setting loses to an earlier one for every known host that it matches. | yes |
| `unmatched` | A block or an Include matches nothing. | no |
| `ignored` | An option is obsolete, or is unknown but allowed by `IgnoreUnknown`. | no |
| `unfollowed` | A route can't be followed through a ProxyCommand. | no |

The *known hosts* are those of the inventory, the policy's gateways, and each jump host on a route, both as it's reached and by its name alone. A host that only an `unfollowed` command reaches isn't known, so list it in the inventory.

Some conditions, such as `Match exec` or a DNS lookup, can't be settled by reading files. hostcheck tries each of them both ways, and calls each combination a *case*. A problem in any case is reported, along with its conditions.

The command exits with 0 if there's no problem, 1 if there is one, 2 if an input is missing or malformed, and 3 if output was lost.

## Explaining one host
`explain` shows one host's route, and the line behind each setting of each hop:

    $ hostcheck -F example/config --ssh-dir example explain db1.prod
    Route: gate -> db1.prod
    db1.prod is ops@db1.prod, port 22
      User ops (example/conf.d/10-defaults.conf:6)
      ProxyJump gate (example/conf.d/10-defaults.conf:7)
      LocalForward 5432 localhost:5432 (example/conf.d/20-hosts.conf:9)
      ForwardAgent no (example/config:4)
    gate is jump@gate.example.com, port 22
      HostName gate.example.com (example/conf.d/20-hosts.conf:2)
      User jump (example/conf.d/20-hosts.conf:3)
      ForwardAgent no (example/config:4)

## Seeing what an edit changes
`hostcheck diff OLD INVENTORY` compares your configuration with a saved copy, whose main file is OLD. Here the sample's shadowed line is mended, by moving its defaults to the end:

    $ cp -R example new
    $ mv new/conf.d/10-defaults.conf new/conf.d/90-defaults.conf
    $ hostcheck -F new/config --ssh-dir new diff example/config example/hosts
    User: was ops (example/conf.d/10-defaults.conf:6), now dba (new/conf.d/20-hosts.conf:6), for db1.prod, db2.prod
    Compared 4 hosts: 2 changed.

It exits with 0 if no host changed and 1 if any did, whatever `check` would find. The other exit codes and `-v` mean what they do for `check`.

Give the copy a folder of its own, with the files that it includes. Throughout the copy, OLD's folder stands for ~/.ssh in each Include that's relative or begins with `~/.ssh/`. **Any other Include is read where it points, so edits there go unseen.** So do edits to a file that the copy only links to, or shares by being in the same folder, as ~/.ssh/config.bak would.

## Checking just some of the hosts
`check` and `diff` take `--only LIST`. Its words are separated by commas, and choose hosts as a policy's `Hosts` line does. What that line would refuse is refused, and so is an empty word.

    $ hostcheck -F example/config --ssh-dir example check example/hosts --policy example/policy --only '@databases,!db1*'
    example/conf.d/20-hosts.conf:12: clash: LocalForward *:5432 localhost:5432 competes for its local address
      0.0.0.0:5432 is also taken by LocalForward 5432 localhost:5432 (example/conf.d/20-hosts.conf:9), for db2.prod with db1.prod
    example/conf.d/20-hosts.conf:6: shadowed: User dba never takes effect
      loses to User ops (example/conf.d/10-defaults.conf:6), for db2.prod
    Checked 1 of 4 hosts: 2 problems.

`diff` compares only the chosen hosts. `check` reports what concerns them, and the jump hosts on their routes, as they're reached there. That includes a clash with another host's session. The rest is left out of the report, its counts and the exit code, and so are the `unmatched` and `ignored` notes.

A line is still called shadowed only if it loses for every known host that it matches, chosen or not. So `check` has to look at them all, and `--only` doesn't make it faster. A shadowed line that's on nobody's route, such as an unused gateway's, is left out unless every host is chosen.

## Known limits
- Under `AddressFamily inet6`, two tunnels on one name, such as `ip6-localhost:8080`, aren't reported as a clash.
- An Include that spells a name in bytes that aren't UTF-8 matches nothing, which can hide a bypass. `diff` misses a change in such bytes.
- `diff` can miss a moved `Match final` block that has `SendEnv -LANG`.
- `CanonicalizeHostname yes` under `Match final` is wrongly taken to be in effect.
- A check can pass though ssh refuses the file, as it does one with a byte order mark, `Match all host db*`, `%H` in a `Match exec`, `Host db* ""` or a bad value. A check can also pass with a proxy that can't run, such as `ProxyJump "bo@gate"`.
- Patterns heed case, so `db2.PROD` escapes `Hosts *.prod`. A host in a misspelled group, such as `prdo`, escapes the rules for `@prod`.
- A mistyped `--ssh-dir` gets at most a note.
- A large check takes minutes with a jump host whose name grows, as in `ProxyJump gw.%h`, or with a tunnel that two of many `Match exec` blocks include.
- A host with more than 4,096 cases is refused, and a gateway's own route is followed only as far as 4,096 cases allow.

## The rules in detail
NOTES.md has the rules that are finer still.

### The inventory
A name may have letters, digits and any of `-_.:/+%~^`, and a group's may also have `=`. A host's name can't begin with `ssh://`, here or for `explain`, though ProxyJump and Gateway lines take such addresses. Two groups that differ only in case are refused. In the inventory and in the policy, a `#` at the start of a word begins a comment.

### The policy
- `Hosts @production !reports.*` chooses the hosts for the rules under it. Each word is one of ssh's patterns or a `@group`, and `!` before either takes hosts away.
- `Gateway gate gate2` says that the route must pass through one of these.
- `Require ForwardAgent no` says that the option must be set, and to this value.
- `Together @databases` chooses hosts in the same way, and says that their sessions run at the same time. One session's own tunnels can clash without such a line.

A `Hosts` line with no rule under it is refused, and so is a policy that's empty or has only comments.

A hop counts as a gateway only if it has that gateway's HostName and port. If it also has the name on the Gateway line, the name is trusted, however the hop is reached. Under any other name it has to be reached as the gateway itself is, under the same conditions: both routes can be followed to their start, and their hops have the same HostNames and ports, in order. So an alias with another way in belongs on the Gateway line. A gateway needn't pass through itself. A line may list many gateways, since one that no hop of a route could count as adds nothing to that host's cases, within the limit above.

### Comparing values
To `Require` and to `diff`, two values differ if ssh splits them into different arguments. So `User "ops"` is `User ops`, but `SetEnv A="1 B=2"` isn't `SetEnv A=1 B=2`. An argument with a blank in it is shown whole in double quotes. A ProxyCommand, RemoteCommand, LocalCommand or KnownHostsCommand is compared and shown as it's written, with all its quotes and inner blanks. A required one ends before the policy's comment, and a `#` inside quotes doesn't begin a comment.

`diff` compares each host's route and options, and the options of each jump host that's on both routes, unless either loops. If a jump host's name repeats, its hops are paired from the host outward. Where a line stands doesn't count. An option with no value is `unset`, except for HostName, User and Port, so spelling out `Port 22` changes nothing. The order of an option that adds up matters, and a tunnel counts only if its hop would open tunnels. Each condition has the same answer in both configurations.

### Include
As in ssh, a relative Include starts at ~/.ssh, wherever the configuration is. In every command, `--ssh-dir` names a folder that stands for ~/.ssh in each Include of the present configuration that's relative or begins with `~/.ssh/`, in included files too. Any other Include, such as a whole path, is still read where it points, and the main file is still ~/.ssh/config unless `-F` names another.

### Unknown options
An unknown option is refused in any block, by every command, unless an `IgnoreUnknown` line that was read before it matches it, ignoring case. Any such line counts, whichever block it's in. ssh uses only the first that applies to the host, so it may still refuse a file that passes here.

### ProxyCommand
A ProxyCommand is followed if it's `ssh -W %h:%p HOST` or `ssh HOST nc %h %p`. ssh may have any of `-46AaCNqTvx`, and one each of `-i`, `-l` and `-p`. It may have `-o Option=value` too, unless that's for ProxyJump, ProxyCommand, LocalForward, RemoteForward, DynamicForward or an unknown option. The remote program may be `nc`, `ncat` or `netcat`, with or without a path, and may have `-w` or `-q` with a whole number. Either form may end in `2>/dev/null`, and has no other shell syntax, such as `$` or `*`. With `-N`, or an `-o SessionType` of none or subsystem, the nc form isn't followed, since nc never runs. A RemoteCommand for the jump host stops nc too, as does such a SessionType in its own settings, but those aren't reported.

## What's proved
The proofs begin once the files have been read, and cover a command that finishes, not one that's refused. They're about the configuration as hostcheck understands it, so the known limits apply to them too.

For `check`, they say which kind of problem is reported at which line. The last item says how `--only` narrows the others.

- **First values.** Of the competing settings that match a host, the first is the one that's used. Each pass over the configuration takes the lines of the matching blocks in order.
- **Shadowing.** A line is reported as shadowed exactly when it matches some known host and wins for none. The known hosts are exactly those described above. So a line that any hop of an inventory host's route gets a value from is never reported as shadowed.
- **Routes.** Each hop is resolved under its own settings and the values that it's handed, such as the user or port in a ProxyJump. A route is called a cycle only if it comes back to a hop and hands it the same values. A loop is reported exactly when some host's route is a cycle, or has been found to have a host that's its own jump host or names that grow without end.
- **The policy.** Each `Gateway` and `Require` line covers exactly the hosts that the `Hosts` line above it chooses. Each `Together` line covers exactly those that its own words choose. A policy is accepted only if it demands something, and has a rule for the hosts of each `Hosts` line.
- **Gateways.** A `Gateway` line is reported exactly when one of its hosts is on a route that doesn't loop, and neither that host nor a hop before it counts as one of its gateways. So a check never passes while a covered host's route loops or avoids its gateway. A machine that only shares the gateway's address, under another name and behind other jump hosts, doesn't count.
- **Several gateways.** In any one case, adding a gateway to a line never makes a bypass, and hides one only if a hop counts as that gateway. A gateway is passed over only if no hop could count as it, however the other conditions turn out.
- **Required values.** A `Require` line is reported exactly when, on some route, one of its hosts doesn't have the option set, or has another value in effect.
- **Tunnels.** A session's tunnels are exactly its host's LocalForward and DynamicForward lines, less exact repeats and those that ClearAllForwardings drops. A jump host's are added if it has `ClearAllForwardings no`, or if it runs nc and doesn't have `ClearAllForwardings yes`.
- **Clashes.** If two tunnels overlap, in one session or in two that share a `Together` line, under conditions that can both hold, then each has a clash reported at its own line or a rival's. No other line has one. Two numeric addresses overlap exactly when some connection could reach both.
- **Conditions.** Every way that the conditions could turn out is covered by exactly one of the cases that are tried. All of the above holds over those cases, and putting them in one report loses no finding and makes none up. A host's settings, and the hops of its route, are the same in any two cases that could both hold.
- **Chosen hosts.** `--only` chooses the hosts that its words would on a `Hosts` line, and at least one. A loop, a bypass or a broken `Require` is reported exactly when it's on a chosen host's route. A shadowed line is reported exactly when it matches a chosen host or a jump host on its route, or when every host is chosen. Each clashing tunnel of a chosen host has a clash reported at its own line or a rival's, and a line that clashes only between other hosts isn't reported. Choosing every host gives the same problems as leaving `--only` out.

For `diff`, they say which hosts count as changed.

- **Changed hosts.** A host counts as changed exactly when, in some case, its route is worded differently or an option's values differ. That means its own options, and those of a jump host that's on both routes, unless either loops. With `--only`, just the chosen hosts count. A configuration that's compared with itself changes no host, if both sides include the same files.
- **Compared values.** Besides HostName, User and Port, a hop's compared values are exactly its settings in effect, less exact repeats and unopened tunnels. If a case has no change, the host has neither lost nor gained one of them.

src/check.stet and src/diff.stet have the claims about the whole commands, and src/harms.stet and src/change_harms.stet say what must never happen. The limits in package.stet keep the program from connecting, running another program or writing a file.

## What's only tested
- **Reading.** Tests check that the files are read as ssh would read them, which includes splitting a value into its arguments. They also cover reading a policy's gateways and values, splitting the list of `--only`, and which inputs are refused.
- **Settings.** Tests check which passes are made, which patterns and blocks match, which settings compete, and when two conditions or two values are the same. They also cover working out HostName, User and Port.
- **Routes.** Tests check working out the next hop and what it's handed, and recognizing a host that's its own jump host and names that grow. They also check that a hop through nc is judged as one through `-W` is, apart from its tunnels. A loop through an `unfollowed` command isn't seen at all.
- **Gateways.** A slow model checks that a gateway that no hop could count as adds no cases.
- **Tunnels.** Tests check working out a tunnel's addresses from its line, comparing names and sockets by their spelling, and telling which hops run nc or open tunnels.
- **Output.** Tests check the exit code, the notes, and the wording and order of everything that's printed. That includes the hosts and conditions that a finding lists, the line that a loop is reported at, and the lines that describe a change.
- **Deleting shadowed lines.** Tests check that doing so changes no host in a `diff`.

`stet prove --thorough` checks the proofs, and `stet test --thorough --scripts` runs the tests in src/ and these scripts in test/:
- run.sh tries the built program on real files, and checks the examples on this page.
- large.py runs it on 5,000 hosts and 1,500 blocks.
- diff_against_explain.py edits 1,000 random configurations, and compares `diff`'s lines with a model that works from what `explain` prints. It also deletes their shadowed lines.
- only_against_whole.py tries every choice among four hosts on 200 random configurations. It compares `check` with the whole report, and `diff` with an inventory of just those hosts.

Five more scripts compare the program with `ssh -G`, and are skipped unless OpenSSH 9.2 is installed. What later versions added has only the project's own tests.
- against_ssh.py compares routes and settings on random configurations, and deletes the shadowed lines to see that ssh doesn't notice.
- options_against_ssh.py tries each option with pairs of values, to see which compete. It needs Debian's build of ssh.
- policy_against_ssh.py compares loops, bypasses, `Require` lines and clashes on random configurations and policies, for each way that their `Match exec` commands could end. It takes the tunnels from ssh, and works out their overlaps with a model of its own. It also compares one host's faults under `--only`.
- spellings_against_ssh.py tries many spellings of a host's name, of Host, Match, Include, IgnoreUnknown and ProxyJump lines, and of ssh's flags in a ProxyCommand. It also compares which changes of quotes `diff` and `Require` notice.
- lookups_against_ssh.py compares CanonicalizeHostname's lookups, under a fake resolver. It needs a C compiler.

## Speed
Checking 5,000 hosts against 1,500 blocks takes a second or two, and so does comparing them with a copy. With one `Match exec` that differs from host to host, the check takes about six seconds, whether a Gateway line has one gateway or fifty. Each gateway's own route is worked out once, which can take half a second or more if it has thousands of cases.

Each `Match exec` that's tried for every host doubles the work. So 500 hosts and 400 blocks take about a second with four of them, and a minute and 400 MB with ten. Tunnels are compared in pairs, so 15,000 take about a second, and 60,000 take about sixteen.
