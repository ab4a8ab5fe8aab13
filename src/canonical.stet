// CanonicalizeHostname, which completes a host name with the first domain in which DNS finds it.
import ./cases { Answers }
import ./choices { Choices }
import ./options
import ./setting { Setting }
import ./tokens

// Returns the line that turns it on, which also makes ssh read the configuration a second time.
pub fn switch(choices: Choices) -> read Setting? {
  setting = try choices.winner("CanonicalizeHostname")
  if options.parse_flag(setting.arguments) == false { none } else { setting }
}

pub fn complete(name: Str, choices: Choices, answers: Answers) -> Text {
  mode = switch(choices) else return name
  is_direct = choices.winner("ProxyJump")?.meaning is none | some(:no_proxy)
  applies = is_direct or mode.arguments.equals_no_case_ascii("always")
  if not applies or tokens.parse_address(name) is not none { return name }
  if name.ends_with(".") { return name.trim_suffix(".") }

  max_dots = if choices.winner("CanonicalizeMaxDots")?.meaning is some(:count(n)) { n } else { 1 }
  listed = choices.winner("CanonicalDomains")?.arguments else "none"
  if name.count(".") > max_dots or listed.equals_no_case_ascii("none") { return name }

  // With no fallback, ssh gives up unless some domain has the name, so the last is sure to.
  has_fallback = choices.flag("CanonicalizeFallbackLocal") else true
  domains = listed.words().list()
  for at, domain in domains {
    completed = "{name}.{domain.trim_suffix(".").lower_ascii()}"
    is_certain = not has_fallback and at == domains.size - 1
    if is_certain or answers.ask("looking up {completed}", mode.place) { return completed }
  }

  name
}
