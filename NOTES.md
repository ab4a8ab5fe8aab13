# Notes

## Open questions
- **Do two tunnels of one session clash?** The spec asks for sessions that are "declared to run together". A session can't help running with itself, so its own tunnels are compared with no declaration.
- **Is a setting that matches no known host shadowed?** It loses to nothing, and may be for a host that the inventory leaves out. So it isn't called shadowed. Its block gets a note, which doesn't fail the check.
- **Which program's configuration is it?** The spec names none. It's taken to be OpenSSH's ssh_config, as version 9.2 reads it.

## Rules that must always hold
1. The first value found for an option is the one that I get, as with ssh.
2. A setting is called shadowed only if it loses for every known host that it matches, so deleting it changes none of my connections.
3. Each hop is resolved under its own settings, and never under my destination's.
4. A route is reported as a loop exactly when it would never arrive.
5. A production host never passes the check if its route avoids its gateway, or can't be followed to it.
6. Two tunnels clash only when their sessions run together and their local addresses and ports overlap, and then I'm always told.
7. Checking opens no connection, runs no command from my configuration and changes no file.
