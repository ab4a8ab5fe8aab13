# hostcheck

Checks an OpenSSH client configuration for settings that never take effect, jump hosts that loop, bypassed gateways and tunnels that compete for a local port. It also shows what an edit changes for each host. It only reads files. It opens no connection, and runs no command.

Build it with `stet release -o out/hostcheck`, and put out/ on your PATH. Then `hostcheck check INVENTORY --policy POLICY` checks ~/.ssh/config and all that it includes. To try the sample, which has one of each problem:

    $ hostcheck -F example/config --ssh-dir example check example/hosts --policy example/policy
    example/conf.d/10-defaults.conf:10: loop: relay.lab is its own jump host
      by ProxyJump relay.lab (example/conf.d/10-defaults.conf:10), for build.lab
    example/policy:2: bypass: the route must pass through gate
      it's direct, by ProxyJump none (example/conf.d/10-defaults.conf:2), for reports.prod
    example/policy:3: policy: ForwardAgent must be no
      it's yes (example/conf.d/10-defaults.conf:3), for reports.prod
    example/conf.d/20-hosts.conf:12: clash: LocalForward *:5432 localhost:5432 competes for its local address
      0.0.0.0:5432 is also taken by LocalForward 5432 localhost:5432 (example/conf.d/20-hosts.conf:9), for db2.prod with db1.prod
    example/conf.d/20-hosts.conf:6: shadowed: User dba never takes effect
      loses to User ops (example/conf.d/10-defaults.conf:6), for db1.prod, db2.prod
    Checked 4 hosts: 5 problems.

`explain` shows one host's route, and the line behind each setting of each hop:

    $ hostcheck -F example/config --ssh-dir example explain db1.prod
    Route: gate -> db1.prod
    db1.prod is ops@db1.prod, port 22
      User ops (example/conf.d/10-defaults.conf:6)
      ProxyJump gate (example/conf.d/10-defaults.conf:7)
      LocalForward 5432 localhost:5432 (example/conf.d/20-hosts.conf:9)
      ForwardAgent no (example/config:4)
    gate is jump@gate.example.com, port 22
      HostName gate.example.com (example/conf.d/20-hosts.conf:2)
      User jump (example/conf.d/20-hosts.conf:3)
      ForwardAgent no (example/config:4)

As in ssh, a relative `Include` starts at ~/.ssh, wherever the configuration is. In every command, `--ssh-dir` names a folder that stands for ~/.ssh in each Include that's relative or begins with `~/.ssh/`, in included files too. Any other Include, such as a whole path, is still read where it points, and the main file is still ~/.ssh/config unless `-F` names another. `check -v` names every host of a finding, and `--help` has the rest.

It exits with 0 if there's no problem, 1 if there is, 2 if an input is missing or malformed, and 3 if output was lost. Three kinds of note don't fail the check: `unmatched`, for a block or an Include that matches nothing, `ignored`, for an obsolete option or an unknown one that `IgnoreUnknown` allows, and `unfollowed`, for a ProxyCommand that isn't followed.

An unknown option is refused in any block, by every command, unless an `IgnoreUnknown` line that was read before it matches it, ignoring case. Any such line counts, whichever block it's in. ssh uses only the first that applies to the host, so it may still refuse a file that passes here.

A ProxyCommand is followed if it's `ssh -W %h:%p HOST` or `ssh HOST nc %h %p`. ssh may have any of `-46AaCNqTvx`, and one each of `-i`, `-l` and `-p`. It may have `-o Option=value` too, unless that's for ProxyJump, ProxyCommand, LocalForward, RemoteForward, DynamicForward or an unknown option. The remote program may be `nc`, `ncat` or `netcat`, with or without a path, and may have `-w` or `-q` with a whole number. Either form may end in `2>/dev/null`, and has no other shell syntax, such as `$` or `*`. With `-N`, or an `-o SessionType` of none or subsystem, the nc form isn't followed, since nc never runs. A RemoteCommand for the jump host stops nc too, as does such a SessionType in its own settings, but those aren't reported.

## The inventory and the policy
Each line of the inventory has a host's name, as you'd give it to ssh, and then any groups that it's in. A name may have letters, digits and any of `-_.:/+%~^`, and a group's may have `=`. A host's name can't begin with `ssh://`, here or for `explain`, though ProxyJump and Gateway lines take such addresses. Two groups that differ only in case are refused. Other misspellings aren't caught, so a host in `prdo` escapes the rules for `@prod`. In both files, a `#` at the start of a word begins a comment.

    db1.prod      production databases
    build.lab

The policy is optional. It chooses hosts of the inventory by ssh's patterns or by `@group`, and `!` before either takes hosts away. A `Hosts` line with no rule under it is refused, and so is a policy that's empty or has only comments.

    Hosts @production !reports.*
      Gateway gate gate2         # The route must pass through one of these.
      Require ForwardAgent no    # The option must be set, and to this value.

    Together @databases          # These sessions run at the same time.

Two values differ if ssh splits them into different arguments, so `User "ops"` is `User ops`, but `SetEnv A="1 B=2"` isn't `SetEnv A=1 B=2`. An argument with a blank in it is shown whole in double quotes. A ProxyCommand, RemoteCommand, LocalCommand or KnownHostsCommand is compared and shown as it's written, with all its quotes and inner blanks. A required one ends before the policy's comment, and a `#` inside quotes begins none.

A hop counts as a gateway only if it has that gateway's HostName and port. If it also has the name on the Gateway line, the name is trusted, however the hop is reached. Under any other name it has to be reached as the gateway itself is, under the same conditions: both routes can be followed to their start, and their hops have the same HostNames and ports, in order. So an alias with another way in belongs on the Gateway line. A gateway that no hop of a route could count as adds nothing to that host's cases, so a line may list many. NOTES.md has the one exception, for a gateway whose own route has more than 4,096 cases.

## Seeing what an edit changes
`hostcheck diff OLD INVENTORY` compares your configuration with a saved copy, whose main file is OLD. Here the sample's shadowed line is mended, by moving its defaults to the end:

    $ cp -R example new
    $ mv new/conf.d/10-defaults.conf new/conf.d/90-defaults.conf
    $ hostcheck -F new/config --ssh-dir new diff example/config example/hosts
    User: was ops (example/conf.d/10-defaults.conf:6), now dba (new/conf.d/20-hosts.conf:6), for db1.prod, db2.prod
    Compared 4 hosts: 2 changed.

It compares each host's route and options, and the options of each jump host that's on both routes, unless either loops. If a jump host's name repeats, its hops are paired from the host outward. Values are compared as `Require` compares them, and where a line stands doesn't count. An option with no value is `unset`, except for HostName, User and Port, so spelling out `Port 22` changes nothing. The order of an option that adds up matters, and a tunnel counts only if its hop would open tunnels. Each condition, such as `Match exec`, is tried both ways, with the same answer in both configurations.

It exits with 0 if no host changed and 1 if any did, whatever `check` would find. 2, 3 and `-v` are as for `check`.

Throughout the copy, OLD's folder stands for ~/.ssh in each Include that's relative or begins with `~/.ssh/`, as `--ssh-dir` does in the present configuration. **Any other Include is read where it points, so edits there go unseen.** So do edits to a file that the copy only links to, or shares by being in the same folder, as ~/.ssh/config.bak would. Give the copy a folder of its own, with the files that it includes.

## Checking just some of the hosts
`check` and `diff` take `--only LIST`. Its words are separated by commas, and choose hosts as a `Hosts` line does. What that line would refuse is refused, and so is an empty word.

    $ hostcheck -F example/config --ssh-dir example check example/hosts --policy example/policy --only '@databases,!db1*'
    example/conf.d/20-hosts.conf:12: clash: LocalForward *:5432 localhost:5432 competes for its local address
      0.0.0.0:5432 is also taken by LocalForward 5432 localhost:5432 (example/conf.d/20-hosts.conf:9), for db2.prod with db1.prod
    example/conf.d/20-hosts.conf:6: shadowed: User dba never takes effect
      loses to User ops (example/conf.d/10-defaults.conf:6), for db2.prod
    Checked 1 of 4 hosts: 2 problems.

`diff` compares only the chosen hosts. `check` reports what concerns them, and the jump hosts on their routes, as they're reached there. That includes a clash with another host's session. The rest is left out of the report, its counts and the exit code, and so are the `unmatched` and `ignored` notes.

A line is still called shadowed only if it loses for every known host that it matches, chosen or not. So `check` has to look at them all, and `--only` doesn't make it faster. A shadowed line that's on nobody's route, such as an unused gateway's, is left out unless every host is chosen.

## What's proved
The proofs begin once the files have been read. That they're read as ssh would read them is only tested, and that includes splitting a value into its arguments. They cover a command that finishes, and not one that's refused.

For `check`, they say which kind of problem is reported at which line, but not which hosts are listed under it. The last item says how `--only` narrows the others.

- **First values.** Of the settings that match a host, the first for an option is the one that's used. Each pass takes the lines of the matching blocks in order. It's only tested which passes are made, which blocks match, and which settings compete.
- **Shadowing.** A line is reported as shadowed exactly when it matches some known host and wins for none. The known hosts are exactly the hosts of the inventory, each jump host on their routes, both as it's reached and by its name alone, and the gateways. So no line that one of those hops gets a value from is reported. A host that only an `unfollowed` command reaches isn't known, so list it in the inventory.
- **Routes.** Each hop is resolved under its own settings and the values that it's handed, such as the user or port in a ProxyJump. A route is called a cycle only if it comes back to a hop and hands it the same values. A loop is reported exactly when some host's route is a cycle or one of the two other kinds of loop: a host that's its own jump host, and names that grow. Recognizing those two is only tested, and so is working out the next hop and what it's handed. A loop through an `unfollowed` command isn't seen.
- **The policy.** Each `Gateway` and `Require` line covers exactly the hosts that the `Hosts` line above it chooses. Each `Together` line covers exactly those that its own words choose. A policy is accepted only if it demands something, and has a rule for the hosts of each `Hosts` line. Matching one pattern against one name is only tested, and so is reading a line's gateways or value.
- **Gateways.** A `Gateway` line is reported exactly when one of its hosts is on a route that doesn't loop, and neither that host nor a hop before it counts as one of its gateways, by the rule above. So a check never passes while a covered host's route loops or avoids its gateway, and a machine that only shares the gateway's address, under another name and behind other jump hosts, doesn't count. In any one case, adding a gateway to the line never makes a bypass, and hides one only if a hop counts as that gateway. A gateway is passed over only if no hop could count as it, however the other conditions turn out. That every such gateway is passed over, and so adds no cases, is only tested, and so is working out names and ports.
- **Required values.** A `Require` line is reported exactly when, on some route, one of its hosts doesn't have the option set, or has another value in effect. Comparing two values is only tested.
- **Tunnels.** A session's tunnels are exactly its host's LocalForward and DynamicForward lines, less exact repeats and those that ClearAllForwardings drops. A jump host's are added only if it runs nc or has `ClearAllForwardings no`. If two of them overlap, in one session or in two that share a `Together` line, under conditions that can both hold, then each has a clash reported at its own line or a rival's. No other line has one. Two numeric addresses overlap exactly when some connection could reach both. Names other than `localhost`, and sockets, are compared by their spelling. Working out a tunnel's addresses from its line is only tested, and so is telling which jump hosts run nc.
- **Conditions.** Every way that the `Match exec` commands and DNS lookups could turn out is covered by exactly one of the cases that are tried. All of the above holds over those cases, and putting them in one report loses no finding and makes none up. A host's settings, and the hops of its route, are the same in any two cases that could both hold. Telling when two conditions are the same is only tested.
- **Chosen hosts.** `--only` chooses the hosts that its words would on a `Hosts` line, and at least one. A loop, a bypass or a broken `Require` is reported exactly when it's on a chosen host's route. Whether a line is shadowed still depends on all the known hosts. If it is, it's reported exactly when it matches a chosen host or a jump host on its route, or when every host is chosen. Each clashing tunnel of a chosen host has a clash reported at its own line or a rival's, and a line that clashes only between other hosts isn't reported. Choosing every host gives the same problems as no `--only`. Splitting the list, and which words are refused, are only tested.

For `diff`, they say which hosts count as changed. The lines that describe the changes are only tested.

- **Changed hosts.** A host counts as changed exactly when, in some case, its route is worded differently or an option's values differ. That means its own options, and those of a jump host that's on both routes, unless either loops. As for `check`, the cases cover every way that the conditions could turn out. With `--only`, just the chosen hosts count. A configuration that's compared with itself changes no host, if both sides include the same files.
- **Compared values.** Besides HostName, User and Port, a hop's compared values are exactly its settings in effect, less exact repeats and unopened tunnels. If a case has no change, the host has neither lost nor gained one of them. These are only tested: working out HostName, User and Port, telling which hops open tunnels, the order of an option's values, a route's wording, and comparing two values.

src/check.stet and src/diff.stet have the claims about the whole commands, and src/harms.stet and src/change_harms.stet have what must never happen.

## What's only tested
Besides the parts that are named above, these are reading the files, the notes, the exit code, and the report's wording. That includes the hosts and conditions that a finding lists, and the line that a loop is reported at. Refusing an unknown option or a group in a second case is only tested too. That a hop through `nc` is judged as one through `-W` is, apart from its tunnels, is tested on generated configurations.

That deleting the shadowed lines changes no host in a `diff` is only tested. test/diff_against_explain.py tries it on 1,000 random configurations. It also edits each one, and compares `diff`'s lines with a model that works from what `explain` prints. test/only_against_whole.py tries every choice among four hosts on 200 random configurations, and compares `check` with the whole report, and `diff` with an inventory of just those hosts.

Five scripts compare the built program with `ssh -G`. They're skipped unless OpenSSH 9.2 is installed. The second needs Debian's build, and the last a C compiler.
- test/against_ssh.py compares routes and settings on random configurations, and deletes the shadowed lines to see that ssh doesn't notice.
- test/options_against_ssh.py tries each option of that version with pairs of values, to see which compete.
- test/policy_against_ssh.py compares loops, bypasses, `Require` lines and clashes on random configurations and policies, for each way that their `Match exec` commands could end. It takes the tunnels from ssh, and works out their overlaps with a model of its own. It also compares one host's faults under `--only`.
- test/spellings_against_ssh.py tries many spellings of a host's name, of Host, Match, Include, IgnoreUnknown and ProxyJump lines, and each flag of ssh in a ProxyCommand, also against an `-o`. It also compares which changes of quotes `diff` and `Require` notice.
- test/lookups_against_ssh.py compares CanonicalizeHostname's lookups, under a fake resolver.

What later versions added has only the project's own tests. test/large.py checks 5,000 hosts against 1,500 blocks, and compares them with a copy, which each take a second or two. With one `Match exec` that differs from host to host, the check takes about six, whether a Gateway line has one gateway or fifty. Each gateway's own route is worked out once, which can take half a second or more if it has thousands of cases. Each `Match exec` that's tried for every host doubles the work, so 500 hosts and 400 blocks take about a second with four of them, and a minute and 400 MB with ten. Tunnels are compared in pairs, so 15,000 take about a second, and 60,000 about sixteen.

That it can't connect, run a program or write a file is enforced by the limits in package.stet. NOTES.md has the finer rules, and the open questions.
