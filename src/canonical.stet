// CanonicalizeHostname, which completes a host name with the first domain in which DNS finds it.
import ./cases { Answers }
import ./choices { Choices }
import ./options
import ./setting { Setting }
import ./tokens

// Returns the line that turns it on, which also makes ssh read the configuration a second time.
pub fn switch(choices: Choices) -> read Setting? {
  setting = try choices.winner("CanonicalizeHostname")
  if options.parse_flag(setting.arguments.word()) == false { none } else { setting }
}

pub fn complete(name: Str, choices: Choices, answers: Answers) -> Text {
  mode = switch(choices) else return name
  applies = is_direct(choices) or mode.arguments.word().equals_no_case_ascii("always")
  if not applies or tokens.parse_address(name) is not none { return name }

  // With no fallback, ssh gives up unless it finds some candidate, so it's sure to find the last.
  has_fallback = choices.flag("CanonicalizeFallbackLocal") else true
  names = candidates(name, choices)
  for at, completed in names {
    is_certain = not has_fallback and at == names.size - 1
    if is_certain or answers.ask("looking up {completed}", mode.place) { return completed }
  }

  name
}

// Here ssh 9.2 takes `ProxyJump none` for a proxy.
fn is_direct(choices: Choices) -> Bool {
  proxy = choices.winner("ProxyJump") else return true
  proxy.option == "ProxyCommand" and proxy.meaning is :no_proxy
}

// The names that ssh looks up, in order.
fn candidates(name: Str, choices: Choices) -> List<Text> {
  if name.strip_suffix(".") is some(anchored) { return [anchored] }

  max_dots = if choices.winner("CanonicalizeMaxDots")?.meaning is some(:count(n)) { n } else { 1 }
  listed = choices.winner("CanonicalDomains")?.arguments.words else return []
  is_off = listed is [only] and only.equals_no_case_ascii("none")
  if name.count(".") > max_dots or is_off { return [] }
  listed.map(domain => "{name}.{domain.trim_suffix(".").lower_ascii()}")
}
