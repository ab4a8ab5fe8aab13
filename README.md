# hostcheck

Checks an OpenSSH client configuration for settings that never take effect, jump hosts that loop, bypassed gateways and tunnels that compete for a local port. It only reads files. It opens no connection, and runs no command.

Build it with `stet release -o out/hostcheck`, and put out/ on your PATH. Then `hostcheck check INVENTORY --policy POLICY` checks ~/.ssh/config and all that it includes. To try the sample, which has one of each problem:

    $ hostcheck -F example/config --ssh-dir example check example/hosts --policy example/policy
    example/conf.d/10-defaults.conf:10: loop: relay.lab is its own jump host
      by ProxyJump relay.lab (example/conf.d/10-defaults.conf:10), for build.lab
    example/policy:2: bypass: the route must pass through gate
      it's direct, by ProxyJump none (example/conf.d/10-defaults.conf:2), for reports.prod
    example/policy:3: policy: ForwardAgent must be no
      it's yes (example/conf.d/10-defaults.conf:3), for reports.prod
    example/conf.d/20-hosts.conf:12: clash: LocalForward *:5432 localhost:5432 competes for its local address
      0.0.0.0:5432 is also taken by LocalForward 5432 localhost:5432 (example/conf.d/20-hosts.conf:9), for db2.prod with db1.prod
    example/conf.d/20-hosts.conf:6: shadowed: User dba never takes effect
      loses to User ops (example/conf.d/10-defaults.conf:6), for db1.prod, db2.prod
    Checked 4 hosts: 5 problems.

`explain` shows one host's route, and the line behind each setting of each hop:

    $ hostcheck -F example/config --ssh-dir example explain db1.prod
    Route: gate -> db1.prod
    db1.prod is ops@db1.prod, port 22
      User ops (example/conf.d/10-defaults.conf:6)
      ProxyJump gate (example/conf.d/10-defaults.conf:7)
      LocalForward 5432 localhost:5432 (example/conf.d/20-hosts.conf:9)
      ForwardAgent no (example/config:4)
    gate is jump@gate.example.com, port 22
      HostName gate.example.com (example/conf.d/20-hosts.conf:2)
      User jump (example/conf.d/20-hosts.conf:3)
      ForwardAgent no (example/config:4)

As in ssh, a relative `Include` starts at ~/.ssh, wherever the configuration is. `--ssh-dir` names another folder. `check -v` names every host of a finding, and `--help` has the rest.

It exits with 0 if there's no problem, 1 if there is, 2 if an input is missing or malformed, and 3 if output was lost. Three kinds of note don't fail the check: `unmatched`, for a block or an Include that matches nothing, `ignored`, for an obsolete or unknown option, and `unfollowed`, for a ProxyCommand other than a plain `ssh -W %h:%p HOST`.

## The inventory and the policy
Each line of the inventory has a host's name, as you'd give it to ssh, and then any groups that it's in. In both files, `#` begins a comment.

    db1.prod      production databases
    build.lab

The policy is optional. It chooses hosts of the inventory by ssh's patterns or by `@group`, and `!` before either takes hosts away.

    Hosts @production !reports.*
      Gateway gate gate2         # The route must pass through one of these.
      Require ForwardAgent no    # The option must be set, and to this value.

    Together @databases          # These sessions run at the same time.

## What's proved
- Of the settings that match a host, the first for an option is the one that's used. Which blocks match, and which settings compete, is only tested.
- A setting is called shadowed exactly when it matches some known host and wins for none, so no value that a known host uses is called shadowed. Gathering the known hosts is only tested.
- Each hop's settings are those that resolving that hop alone gives, with the user, port and earlier jump hosts that it was asked for with. A cycle is reported only if a hop would be asked for twice in the same way. Working out the next hop is only tested, and so are the two other kinds of loop: a host that's its own jump host, and names that grow.
- A route that doesn't loop counts as a bypass exactly when neither the host nor a hop before it has a gateway's host name and port. Choosing the hosts that a rule covers, and working out names and ports, is only tested.
- Two listening addresses overlap exactly when some connection could reach both. A tunnel is given a rival exactly when another one overlaps it, in the same session or one that shares a `Together` line, under conditions that can both hold. Finding a session's tunnels and their addresses is only tested.

Reading the files, `Require`, trying `Match exec` both ways and the report's wording are only tested. Among the tests, test/against_ssh.py compares routes and settings with `ssh -G` on random configurations, and deletes each shadowed line to see that ssh doesn't notice. It's skipped unless OpenSSH 9.2 is installed. test/large.py checks 5,000 hosts against 1,500 blocks, which takes about 4 seconds.

That it can't connect, run a program or write a file is enforced by the limits in package.stet. NOTES.md has the finer rules, and the open questions.
