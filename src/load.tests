// These tests run the whole command on configurations that include other files.
import server/scenarios { CommandResult, run_command, write_file }
import ./main { printing, refusal, with_files }

test "included files are read in order, from ~/.ssh and not from beside their includer"
    with scenarios {
  files = [
    ("config", "Include conf.d/*.conf missing none.d/* ~/last"),
    ("conf.d/a.conf", "User beside"),
    ("home/.ssh/conf.d/b.conf", "User b; Port 2"),
    ("home/.ssh/conf.d/a.conf", "User a"),
    ("home/.ssh/conf.d/.hidden.conf", "User hidden"),
    ("home/.ssh/conf.d/folder.conf/c", "Compression no"),
    ("home/last", "Compression yes"),
  ]
  with_files(files, () => {
    expect run_command("-F config explain db") == printing("""
      Route: direct
      db is a@db, port 2
        User a (home/.ssh/conf.d/a.conf:1)
        Port 2 (home/.ssh/conf.d/b.conf:2)
        Compression yes (home/last:1)
      """)
    expect run_command("-F config --ssh-dir . explain db").stdout.contains("User beside")
  })
}

test "an Include's files are sorted by their whole paths" with scenarios {
  files = [("config", "Include */x"), ("home/.ssh/a/x", "Port 1"), ("home/.ssh/a-b/x", "Port 2")]
  with_files(files, () => {
    expect run_command("-F config explain db").stdout.contains("port 2\n")
  })
}

test "a gateway in a file that ssh doesn't include doesn't count" with scenarios {
  files = [
    ("config", each("Include conf.d/*/", "Include conf.d/[^_]*")),
    ("home/.ssh/conf.d/prod", "Host db; ProxyJump gate"),
    ("hosts", "db"),
    ("policy", "Hosts db; Gateway gate"),
  ]
  with_files(files, () => {
    expect run_command("-F config check hosts --policy policy").stdout.contains("bypass")
  })
}

test "a file that includes itself is refused" with scenarios {
  with_files([("home/.ssh/config", "Include *")], () => {
    expect run_command("explain db")
      == refusal("home/.ssh/config:1: includes nest more than 16 deep, or in a loop")
  })
}

test "an Include applies only where its block does, and that block goes on after it"
    with scenarios {
  files = [
    ("config", "Host db; Include extra; Port 2"),
    ("home/.ssh/extra", "User top; Host *; Compression yes; Host other; Port 3"),
  ]
  with_files(files, () => {
    expect run_command("-F config explain other")
      == printing("Route: direct\nother is ann@other, port 22")
    expect run_command("-F config explain db") == printing("""
      Route: direct
      db is top@db, port 2
        User top (home/.ssh/extra:1)
        Compression yes (home/.ssh/extra:3)
        Port 2 (config:3)
      """)
  })
}

test "a line that wins in one of its inclusions isn't shadowed, however it's named" with scenarios {
  files = [
    ("config", "Host db; User dba; Include common; Host web; Include ../.ssh/common"),
    ("home/.ssh/common", "User ops"),
    ("hosts", "db; web"),
  ]
  with_files(files, () => {
    expect run_command("-F config check hosts") == printing("Checked 2 hosts: 0 problems.")
  })
}

test "a Match final asks for a second pass, even from an Include that doesn't apply"
    with scenarios {
  files = [
    ("config", "Match canonical; Port 2; Host other; Include extra"),
    ("home/.ssh/extra", "Match final"),
  ]
  with_files(files, () => {
    expect run_command("-F config explain db").stdout.contains("port 2\n")
  })
}

test "an IgnoreUnknown line counts for all that's read after it, in any file" with scenarios {
  files = [
    ("home/.ssh/ignore", "IgnoreUnknown VendorMode"),
    ("home/.ssh/vendor", "Host db; VendorMode fast"),
    ("early", "Host other; Include ignore; Host db; Include vendor"),
    ("late", "Host other; Include vendor ignore"),
  ]
  with_files(files, () => {
    expect run_command("-F early explain db").stdout.contains("VendorMode fast")
    expect run_command("-F late explain db")
      == refusal("home/.ssh/vendor:2: ssh has no option VendorMode")
  })
}

test "an Include that begins with ~/.ssh/ reads what the relative one does" with scenarios {
  below = each("a", "*", "d/*", "d//a", "d/../a", "../a", "d/", "gone")
  flag = each("", "--ssh-dir new", "--ssh-dir new/", "--ssh-dir gone")
  paths = ["a", "home/a", "home/.ssh/a", "home/.ssh/d/a", "new/a", "new/d/a", "old/a", "old/d/a"]
  with_files([("hosts", "db"), ("empty", "")], () => {
    for path in paths { write_file(path, "SendEnv {path}\nPort 2") }
    var outcomes = List<List<CommandResult>>()
    for start in ["", "~/.ssh/"] {
      write_file("/etc/inner", "Include {start}{below}")
      for path in ["config", "old/.saved"] { write_file(path, "Include {start}{below} /etc/inner") }

      outcomes.push([
        run_command("-F config {flag} explain db"),
        run_command("-F config {flag} check hosts --only db"),
        run_command("-F config {flag} diff empty hosts"),
        run_command("-F empty {flag} diff old/.saved hosts"),
      ])
    }

    expect outcomes[0].all(outcome => outcome.stderr == "")
    expect outcomes[1] == outcomes[0]
  })
}

test "--ssh-dir stands for ~/.ssh/ in a working copy, and in the files that it includes"
    with scenarios {
  files = [
    ("old/config", "Include ~/.ssh/conf.d/*"),
    ("old/conf.d/a", "Host db1; User ops; Host web; User www"),
    ("new/config", "Include ~/.ssh/conf.d/*"),
    ("new/conf.d/a", "Host db1; User dba; Host web; User www"),
    ("hosts", "db1; web"),
    ("new/routes", "Include team.conf; Host *.prod; ProxyJump gate"),
    ("new/team.conf", "Include ~/.ssh/shortcuts.conf"),
    ("new/shortcuts.conf", "Host db2.prod; ProxyJump none"),
    ("prod", "db1.prod prod; db2.prod prod"),
    ("policy", "Hosts @prod; Gateway gate"),
  ]
  with_files(files, () => {
    changed = """
      User: was ops (old/conf.d/a:2), now dba (new/conf.d/a:2), for db1
      Compared 2 hosts: 1 changed.
      """
    expect run_command("-F new/config --ssh-dir new diff old/config hosts") == printing(changed, 1)
    checked = """
      policy:2: bypass: the route must pass through gate
        it's direct, by ProxyJump none (new/shortcuts.conf:2), for db2.prod
      Checked 2 hosts: 1 problem.
      """
    expect run_command("-F new/routes --ssh-dir new check prod -p policy") == printing(checked, 1)
  })
}

test "--ssh-dir leaves any other Include where it points" with scenarios {
  (pattern, path) = each(
    ("~/way", "home/way"),
    ("~/.ssh2/way", "home/.ssh2/way"),
    ("~/.ss?/way", "home/.ssh/way"),
    ("/etc/way", "/etc/way"),
  )
  include = "Include {pattern}"
  with_files([("config", include[..]), (path, "Port 2"), ("new/way", "Port 3")], () => {
    expect run_command("-F config --ssh-dir new explain db").stdout.contains("Port 2 ({path}:1)")
  })
}

test "throughout a saved copy, its folder stands for ~/.ssh, whatever --ssh-dir says"
    with scenarios {
  files = [
    ("old/config", "Include ~/.ssh/conf.d/*"),
    ("old/conf.d/a", "Include gates; Host *; ProxyJump gate"),
    ("old/gates", "Host gate; ProxyJump none; User jump"),
    ("new/config", "Include conf.d/*"),
    ("new/conf.d/a", "Include gates; Host *; ProxyJump gate"),
    ("new/gates", "Host gateway; ProxyJump none; User jump"),
    ("hosts", "db; web"),
  ]
  with_files(files, () => {
    expected = """
      route: was gate, now a loop -> gate, for db, web
      Compared 2 hosts: 2 changed.
      """
    expect run_command("-F new/config --ssh-dir new diff old/config hosts") == printing(expected, 1)
  })
}

test "a copy's other includes are read where they point" with scenarios {
  (pattern, way) = each(
    ("way", "copied"),
    ("~/.ssh/way", "copied"),
    ("~/.ssh//w*", "copied"),
    ("~/way", "home"),
    ("~/.ssh2/way", "beside"),
    ("/etc/way", "system"),
  )
  folder = each("", "old/", "copy[1]/")
  (saved, saved_way, include) = ("{folder}saved", "{folder}way", "Include {pattern}")
  files: List<(Str, Str)> = [
    (saved, include),
    (saved_way, "Host db; ProxyJump copied"),
    ("home/way", "Host db; ProxyJump home"),
    ("home/.ssh2/way", "Host db; ProxyJump beside"),
    ("/etc/way", "Host db; ProxyJump system"),
    ("home/.ssh/config", "Include ~/.ssh/way"),
    ("elsewhere/way", "Host db; ProxyJump present"),
    ("hosts", "db"),
  ]
  with_files(files, () => {
    expect run_command("--ssh-dir elsewhere diff {saved} hosts").stdout
      .starts_with("route: was {way}, now present, for db\n")
  })
}
