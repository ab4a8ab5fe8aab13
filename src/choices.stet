// The rule that the first value found for an option is the one that counts.
import ./setting { Setting }

// The settings that ssh meets for one host, in order.
pub type Choices {
  pub readonly met: List<Frozen<Setting>> = [],
  first_by_slot: Map<Text, Size> = Map(),
}
  claim every slot: Text {
    @first_by_slot.get(slot) == @met.find_where(it => it.slot == slot)
  }

pub fn Choices.new() -> Choices { Choices {} }

pub fn Choices.meet(edit self, setting: Frozen<Setting>) {
  claim @met == old @met + [setting]

  // Nothing that comes later can take a value away.
  claim every slot: Text {
    if (old self).winner(slot) is some(earlier) { @winner(slot) == earlier }
  }

  if setting.slot is some(slot) and not @first_by_slot.has(slot) {
    @first_by_slot[slot] = @met.size
  }

  @met.push(setting)
}

pub fn Choices.winner(self, slot: Str) -> read Frozen<Setting>? {
  claim result == @met.first_where(it => it.slot == slot)

  @met[try @first_by_slot.get(slot)]
}

pub fn Choices.flag(self, option: Str) -> Bool? {
  if @winner(option)?.meaning is some(:flag(flag)) { flag } else { none }
}

// A setting loses if one that competes with it was met earlier.
pub spec fn Choices.loses(self, at: Int) -> Bool {
  require 0 <= at < @met.size

  @met[at].slot is not none and any earlier in 0..at { @met[earlier].slot == @met[at].slot }
}

// Returns the position of the setting that `met[at]` loses to, or none if it takes effect.
pub fn Choices.find_winner_over(self, at: Size) -> Size? {
  require at < @met.size
  claim (result is not none) == @loses(at)
  claim if result is some(first) { first < at and @met[first].slot == @met[at].slot }

  first = @first_by_slot.get(try @met[at].slot) else panic("`meet` fills every slot that it sees")
  if first < at { first } else { none }
}

pub spec fn Choices.uses(self, setting: Frozen<Setting>) -> Bool {
  any at in 0..@met.size { @met[at] == setting and not @loses(at) }
}

// The settings that take effect, in order. A line that was met twice is listed once.
pub fn Choices.in_effect(self) -> List<Frozen<Setting>> {
  claim every setting: Frozen<Setting> { result.has(setting) == @uses(setting) }

  var settings = List<Frozen<Setting>>()
  for at, setting in @met {
    if @find_winner_over(at) is none { settings.push_unique(setting) }
  }

  settings
}
