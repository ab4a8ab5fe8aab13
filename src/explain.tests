import server/scenarios { run_command }
import ./main { printing, with_files }

test "explain shows each hop's settings in effect, and their lines" with scenarios {
  with_files([("config", "Host db; User dba; ProxyJump gate; Host *; User ops; Port 2222")], () => {
    expect run_command("-F config explain db") == printing("""
      Route: gate -> db
      db is dba@db, port 2222
        User dba (config:2)
        ProxyJump gate (config:3)
        Port 2222 (config:6)
      gate is ops@gate, port 2222
        User ops (config:5)
        Port 2222 (config:6)
      """)
  })
}

test "explain shows each way that a command could end" with scenarios {
  with_files([("config", "Match exec on-vpn; Port 2")], () => {
    expect run_command("-F config explain db") == printing("""
      Route (if exec "on-vpn" succeeds): direct
      db is ann@db, port 2
        Port 2 (config:2)

      Route (if exec "on-vpn" fails): direct
      db is ann@db, port 22
      """)
  })
}

test "explain says when a route never arrives" with scenarios {
  with_files([("config", "Host db; ProxyJump db; Host *; ProxyJump gate-%h")], () => {
    expect run_command("-F config explain db").stdout.starts_with("Route: a loop -> db\n")
    expect run_command("-F config explain web") == printing("""
      Route: endless jump hosts -> web
      web is ann@web, port 22
        ProxyJump gate-%h (config:4)
      """)
  })
}

test "explain takes a host's name, and not a login or a pattern" with scenarios {
  with_files([("config", "User ops")], () => {
    expect run_command("-F config explain {each("bo@db", "'db*'")}").exit_code == 2
  })
}
