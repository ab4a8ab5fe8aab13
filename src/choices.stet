// The rule that the first value found for an option is the one that counts.
import ./setting { Setting }

// The settings that ssh meets for one host, in order.
pub type Choices {
  pub readonly met: List<Frozen<Setting>> = [],
  first_by_slot: Map<Text, Size> = Map(),
}

pub fn Choices.new() -> Choices { Choices {} }

pub fn Choices.meet(edit self, setting: Frozen<Setting>) {
  if setting.slot is some(slot) and not @first_by_slot.has(slot) {
    @first_by_slot[slot] = @met.size
  }

  @met.push(setting)
}

pub fn Choices.winner(self, slot: Str) -> read Setting? { @met[try @first_by_slot.get(slot)] }

pub fn Choices.flag(self, option: Str) -> Bool? {
  if @winner(option)?.meaning is some(:flag(flag)) { flag } else { none }
}

// Returns the position of the setting that `met[at]` loses to, or none if it takes effect.
pub fn Choices.find_winner_over(self, at: Size) -> Size? {
  first = @first_by_slot.get(try @met[at].slot) else panic("`meet` fills every slot that it sees")
  if first < at { first } else { none }
}

// The settings that take effect, in order. A line that was met twice is listed once.
pub fn Choices.in_effect(self) -> List<Frozen<Setting>> {
  var settings = List<Frozen<Setting>>()
  for at, setting in @met {
    if @find_winner_over(at) is none { settings.push_unique(setting) }
  }

  settings
}
