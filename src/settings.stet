// The space groups' settings, and the Hermann–Mauguin symbols of each.

pub type Group = Int where 1 <= it <= 230
pub type SettingNumber = Int where 1 <= it <= 530

// A symbol, apart from how it's typed. P 1 21/c 1 has the lattice P and the parts 1, 21/c and 1.
// In a part, two digits are a screw axis, and a minus sign is a bar over the digit after it.
pub data Symbol { lattice: Text, parts: List<Text> }

pub data Setting {
  number: SettingNumber,
  group: Group,
  choice: Text?,  // The origin (1 or 2) or the axes (H or R), if the symbol leaves that open.
  full_symbols: List<Symbol>,  // The usual one comes first.
}

const source: [u8] = embed "settings.txt"

// Every setting, in order of number. A group's standard setting comes before its others.
pub const all: List<Setting> = parse_settings(source.utf8_lossy())

fn parse_settings(text: Str) -> List<Setting> {
  text.lines().filter(line => not line.starts_with("#")).map(line => parse_setting(line))
}

fn parse_setting(line: Str) -> Setting {
  words = line.words().list()
  [number, group, choice, ..] = words else panic("a line of settings.txt is too short")
  Setting {
    number: number.to_int() else panic("a setting's number isn't a number"),
    group: group.to_int() else panic("a group's number isn't a number"),
    choice: if choice == "-" { none } else { choice },
    full_symbols: words[3..].join(" ").split('=').map(symbol => parse_symbol(symbol)),
  }
}

fn parse_symbol(text: Str) -> Symbol {
  words = text.words().list()
  Symbol { lattice: words[0], parts: words[1..].map(word => "{word}") }
}

pub fn Symbol.spaced(self) -> Text { "{@lattice} {@parts.join(" ")}" }
pub fn Symbol.compact(self) -> Text { "{@lattice}{@parts.join("")}" }

pub fn numbered(number: SettingNumber) -> read Setting { all[number - 1] }

pub fn is_monoclinic(group: Group) -> Bool { 3 <= group <= 15 }
pub fn is_cubic(group: Group) -> Bool { group >= 195 }

pub fn Setting.has_unique_axis_b(self) -> Bool {
  is_monoclinic(@group) and @full_symbols[0].parts[1] != "1"
}

// Tetragonal, trigonal and hexagonal groups have one main axis, which comes first in the symbol.
fn has_main_axis(group: Group) -> Bool { 75 <= group <= 194 }

// A short symbol leaves out a monoclinic symbol's 1s, or else the axes that the planes imply.
pub fn Symbol.shortened(self, group: Group) -> Symbol {
  if is_monoclinic(group) {
    return Symbol { ..self, parts: @parts.filter(part => part != "1") }
  }

  var parts = List<Text>()
  for index, part in @parts {
    (_, plane) = part.cut('/')
    parts.push(if index == 0 and has_main_axis(group) { part } else { plane else part })
  }

  Symbol { ..self, parts }
}

// Returns the short symbol of the group's standard setting, as International Tables give it today.
pub fn group_name(group: Group) -> Text {
  standard = all.first_where(setting => setting.group == group) else panic("a group has no setting")
  full = standard.full_symbols.first_where(symbol => symbol.compact().has('e'))
    else standard.full_symbols[0]
  full.shortened(group).compact()
}

// Returns a CSV table in which to look up the setting numbers.
pub fn listing() -> Text {
  var text = "setting,group,symbol\n"
  for setting in all {
    suffix = if setting.choice is some(choice) { " :{choice}" } else { "" }
    text.add("{setting.number},{setting.group},{setting.full_symbols[0].spaced()}{suffix}\n")
  }

  text
}
