// Notes the lines that do nothing for any known host, without losing to another.
import ./config { Item }
import ./options
import ./report { Report }
import ./resolve { Resolution }
import ./setting { Setting }
import ./syntax { Place }

pub fn add_notes(items: [Item], known: [Resolution], edit report: Report) {
  claim report.keeps(old report) and report.agrees_on_hosts(old report)

  var matched = Set<Place>()
  for host in known { matched.extend(host.matched_blocks) }
  note_items(items, matched, edit report)
}

// What's inside an unmatched block gets no notes of its own.
fn note_items(items: [Item], matched: Set<Place>, edit report: Report) {
  claim report.keeps(old report) and report.agrees_on_hosts(old report)

  for item in items {
    match item {
      :setting(setting) => note_setting(setting, edit report)
      :nothing_included(place, pattern) =>
        report.note(:unmatched, place, "{pattern} matches no file")
      :block(block) if matched.has(block.place) => note_items(block.items, matched, edit report)
      :block(block) => report.note(:unmatched, block.place, "{block.heading} matches no known host")
    }
  }
}

fn note_setting(setting: Setting, edit report: Report) {
  if options.is_obsolete(setting.option) {
    report.note(:ignored, setting.place, "ssh no longer uses {setting.option}")
  } else if options.name_of(setting.option) is none {
    report.note(:ignored, setting.place, "{setting.option} isn't a known option")
  }
}
