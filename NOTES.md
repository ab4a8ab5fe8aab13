# Notes
There are no open questions. README.md lists the known limits, where the program falls short of these rules.

## Rules that must always hold
Comments in src/ cite these by number.

1. The first value found for an option is the one that I get, as with ssh.
2. A setting is called shadowed only if it loses for every known host that it matches. So deleting the shadowed lines changes nothing for a known host, even one that `--only` didn't choose, and `diff` finds no host of that inventory changed.
3. Each hop is resolved under its own settings, and never under my destination's.
4. A loop, a bypass or a broken Require is reported exactly when it's on a chosen host's route. A route that can be followed is a loop exactly when it would never arrive.
5. A production host never passes the check if its route avoids its gateway, or can't be followed to it. A machine that only shares the gateway's address, behind other jump hosts and under another name, never passes for it.
6. Two tunnels clash only when their sessions run together and their local addresses and ports overlap, and then I'm always told, unless `--only` chose neither session's host.
7. Checking or comparing opens no connection, runs no command from my configuration and changes no file.
8. A hop through `nc` is checked for loops, gateways, required values and shadowing just as one through `-W` is.
9. Adding a gateway to a Gateway line never makes a bypass, and adding one that no hop could count as never hides one.
10. A host that's compared counts as changed exactly when, for some way that the conditions could turn out, its route differs, or a compared value does, its own or a jump host's.
11. A change of quotes changes a value, for `diff` and `Require` alike, exactly when ssh then reads other arguments, or another command.
12. Choosing every host gives the same problems, changes and exit code as leaving `--only` out.
13. An Include that begins with `~/.ssh/` reads the same files as the relative one, in both configurations.

## Other rules
Reading the configuration:
- The format is OpenSSH 9.2's, with quirks that later versions may not share.
- Only the one configuration is read, as with `ssh -F`. The system's /etc/ssh/ssh_config isn't, unless it's included.
- The first malformed line stops the check. That includes one with a NUL, or with a form feed or a carriage return in the middle, unless the whole line is a comment. Only the values that the checker has to understand are validated.
- As in ssh, IgnoreUnknown takes one list, with commas between its patterns, and a `!` takes a name out of that list.
- In a Match line, single quotes and backslashes are ordinary characters, so `Match host 'db'` doesn't match db. Only a line that makes no sense that way, such as `Match exec 'ping %h'`, is read as later versions read it.
- ssh applies SyslogFacility and StreamLocalBindMask even from a block that doesn't match. The checker keeps them to their blocks.
- A port has to be a number, though ssh also takes a service's name, a `$` variable in a tunnel, or nothing after a jump host's colon. An `ssh://` address can't have an escape such as `%40`. In a tunnel's target a name is allowed, but `db:http` doesn't count as a repeat of `db:80`. An Include can't begin with `~user`, and as in ssh, only `!` negates a set such as `[!_]`.
- An option that's given twice on the command line is refused, so that a second `--policy` or `-F` can't replace the first.
- The local user is `--local-user`, or else $USER, or else the account's name in /etc/passwd.
- An empty inventory is refused, and so is a policy's pattern or group that matches no host, unless it's a negated pattern.
- Groups' cases are compared a letter at a time, in any alphabet, so `Été` is refused beside `été`, and `SS` isn't beside `ß`.

Conditions that can't be known:
- `Match exec`, `localnetwork`, `version`, `sessiontype` and `command` are tried both ways, and so is each DNS lookup of CanonicalizeHostname. CNAMEs aren't looked up, so a block that a host would match only by one is never tried for it. Under `CanonicalizeHostname yes`, `ProxyJump none` stops the lookups, as in ssh.
- A setting is shadowed only if it wins in none of the cases.
- A command has one answer wherever it's run with the same text, and different commands are independent. Its tokens are replaced first, so one with `%C` may differ from host to host, and one with `%d` may not. `sessiontype` and `command` may always differ from host to host.
- The limit of 4,096 cases allows a host twelve independent conditions. So a route whose names grow, as by `ProxyJump gate-%h`, is refused and not called a loop if each hop has a condition of its own.
- A gateway's own route is followed only as far as 4,096 cases allow. If a host's hop has the gateway's address, and its way in is longer than that and agrees all along it, the gateway's conditions are tried for that host, which is then likely to be refused. A gateway whose own settings have more than 4,096 cases is refused, as any known host is.

Shadowing:
- A jump host's or a gateway's unused route adds no known hosts. In `ProxyJump a,b`, a host that only b's own ProxyJump names is known only if b is in the inventory.
- A setting that loses to the same value is still shadowed. A file that's included twice is judged by both inclusions.
- A second IgnoreUnknown line is shadowed, since ssh uses only the first. If an unknown option relies on it, the configuration is refused once it's deleted, as it was by ssh all along.
- Keys, certificates, tunnels, SendEnv and unknown options add up, and are never shadowed. A tunnel that ClearAllForwardings drops isn't either.
- ssh breaks its first-value rule for a timeout of `none`, a RekeyLimit with a time, a ForwardAgent with a path, and StreamLocalBindMask. Those neither shadow nor are shadowed, and each counts for a `Require`, even a second `RekeyLimit 2G 2h` that has no effect.

Routes and policies:
- In `ProxyJump a,b`, a is reached by its own ProxyJump and b's own is ignored, as in ssh.
- A ProxyJump with a comma after its list, even in a comment, is refused, since ssh misreads it. `ProxyJump none # why` names a host called none, as in ssh. A `$` or a backslash in a jump host is kept as it's written, though ssh hands it to a shell.
- The flags of a ProxyCommand's ssh, such as -A and -i, come before that jump host's own settings. `-vv` is taken for `-v`, and -N and -T set nothing. Only the first `-o SessionType` can keep nc from running, and the case of its value doesn't count. The command is taken to read the configuration that's being checked, though ssh doesn't pass its -F on.
- The remote command may be quoted as a whole, as in `ssh gate 'nc %h %p'`, but a `2>/dev/null` has to be outside the quotes.
- As in ssh, a flag such as -A wins over an `-o`, and otherwise the first value on the command line does. Tokens in an `-o` are the destination's. A malformed one, such as `-o Port=x`, leaves the command unfollowed. The key of an -i is listed before those of an `-o`.
- A jump host that's spelled like the destination's HostName, with the same user and port, is a loop, because ssh refuses it.
- A route is taken to be endless once tokens make a jump host's name or user longer than 255 bytes, or the HostName, User, HostKeyAlias or CanonicalDomains of an `-o`.
- A route through an unknown ProxyCommand is a bypass, unless a known hop is the gateway.
- A gateway's name is compared with its case, as a Host line's is. Its own route is the one for the user and port that the Gateway line gives it. Several Gateway lines all have to be met, in any order.
- A finding's conditions may include those of a gateway that a hop could count as in that case, but not those of the line's other gateways.
- A rule covers its hosts by their inventory names, also when one is a jump host for another. It doesn't cover the same machine under another alias or by its address.
- `Require` ignores ssh's defaults, and compares each argument by its spelling, except that a lone `yes` is `true` and `no` is `false`, in any case. That exception isn't for commands. For an option that adds up, every value has to be the required one.
- A comment after a command in the configuration is part of it, since ssh hands it to the shell. So that line meets no `Require`.
- ssh takes a ProxyJump apart before a shell removes its quotes. Where that matters, as in `"none"`, `none # why`, `"bo@gate"` and `"gate:2"`, it's compared and shown as it's written. The route of the last two is still followed as if they had no quotes, though ssh can't use them.
- The double quotes around an argument with a blank are all that's added to it, so a quote or a backslash inside isn't escaped. `explain`'s heading and the address in a clash get none.

Tunnels:
- `Together a b` and `Together b c` don't put a with c.
- `localhost` is 127.0.0.1 and ::1, `0.0.0.0` is all of IPv4 only, and `::` is all of IPv6 only. An address may be written in any way that ssh takes, such as `127.1`, or `0` for 0.0.0.0. Any other name isn't looked up, and overlaps just itself and an IPv4 wildcard. Sockets overlap if their paths are spelled the same, once the tokens that differ from host to host are replaced. `%C` is shown with what it's a hash of, as in `%C(ann@db:22)`.
- Each tunnel that clashes is reported with its first rival, and not with every one.

Comparing with a saved copy:
- Even `User yes` is `User true`, and tokens stay as they're written. HostName, User and Port have the values in `explain`'s heading. The case of an unknown or obsolete keyword doesn't count, and it's shown as it was last spelled, in the present configuration if it's there.
- Each line of an option that adds up is one item of its list, so `SendEnv A B` differs from `SendEnv A` and `SendEnv B`. The exceptions to the first-value rule make lists too.
- An exact repeat of a key, a certificate or a tunnel is dropped. A LocalForward or a DynamicForward is a repeat if it would be one for clashes, and the others only if they're spelled the same.
- A route loops if `check` would call it a loop, which includes `endless jump hosts`. The known jump hosts of a route through an unknown command are compared.
- A loop that's only worded differently is a change, as when splitting a ProxyJump line makes `explain` list one more of its hops.
- A host's limit of 4,096 cases covers both configurations together. The copy's conditions are listed first.
- OLD's folder is the one in its path, even if OLD is a link.

Choosing hosts with `--only`:
- Only commas separate the words. A blank, a quote or a `#` is part of its word, so `db1, db2` is refused. The message names every word that's refused for matching nothing.
- What remains of a report is in the order that it has in the whole report, even where another host set that order.
- A tunnel's rivals are found among all the hosts, so choosing b and c of `b with a, c with a` keeps both, and adds no `c with b`.
- A jump host counts with the user, port, flags and conditions that a chosen host's route reaches it with. Choosing the jump host itself chooses its own route, and not the ways that other hosts reach it.
- `check` is refused if any host has too many cases, chosen or not, and `diff` only if a chosen one has.
