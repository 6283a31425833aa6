// The list of spellings, and what each one stands for.
import ./notation
import ./settings { Group, Setting, SettingNumber }

pub data Meaning {
  group: Group,
  setting: SettingNumber,
  is_assumed: Bool = false,  // The spelling fits other settings of the group just as well.
}

// Returns the setting's number, with a ? if it's assumed.
pub fn Meaning.setting_label(self) -> Text {
  if @is_assumed { "{@setting}?" } else { "{@setting}" }
}

pub type Catalog { pub readonly meanings: Map<Text, Meaning> }

// In a lab report, these are far more often a word, a unit, an element or an abbreviation.
const ordinary_words: List<Text> = [
  "A 2", "A 2mm", "Am", "An", "Pa", "Pb", "PCBM", "PCNA", "PM3", "PMMA",
]

pub fn built_in() -> Catalog {
  var catalog = Catalog { meanings: Map() }
  for setting in settings.all {
    for spelling in spellings_of(setting) {
      if not ordinary_words.has(spelling) { catalog.add_built_in(spelling, setting) }
    }
  }

  catalog
}

fn spellings_of(setting: Setting) -> List<Text> {
  var symbols = copy setting.full_symbols
  for full in setting.full_symbols { symbols.push_unique(full.shortened(setting.group)) }

  bare = symbols.flat_map(symbol => notation.spellings(symbol, setting.group))
  choice = setting.choice else return bare
  bare.flat_map(spelling => ["{spelling}", "{spelling}:{choice}", "{spelling} :{choice}"])
}

// A spelling that fits several settings stands for the first of them.
fn Catalog.add_built_in(edit self, spelling: Str, setting: Setting) {
  own = Meaning { group: setting.group, setting: setting.number }
  edit meaning = @meanings.get_or_insert(spelling, own)
  if meaning.group != own.group { panic("a built-in spelling fits two groups") }

  // By convention, a short monoclinic symbol means unique axis b, so that's no assumption.
  if meaning.setting != own.setting {
    meaning.is_assumed = not settings.numbered(meaning.setting).has_unique_axis_b()
  }
}
