import ./helpers { report_of }
import ./syntax { Invalid }

test "a slip that would take a host out of its group is refused" {
  line = each("db prod,sql", "db prod#main", "db @prod", "db\u{a0}prod", "db prod\u{200b}")
  expect report_of(
    "Host web; ProxyJump gate",
    "web prod; {line}",
    "Hosts @prod; Gateway gate",
  ) fails Invalid { .. }
}
