// The list of spellings, and what each one stands for.
import ./notation
import ./settings { Group, Setting, SettingNumber }
import ./spellings_file { Entry, Line }

pub data Meaning {
  group: Group,
  setting: SettingNumber,
  is_assumed: Bool = false,  // The spelling fits other settings of the group just as well.
}

// A setting is shown as its number, with a ? if it's assumed.
pub spec fn Meaning.shown_setting(self) -> [u8] {
  signed_decimal(@setting) + if @is_assumed { "?".bytes } else { [] }
}

pub fn Meaning.setting_label(self) -> Text {
  claim result.bytes == @shown_setting()

  if @is_assumed { "{@setting}?" } else { "{@setting}" }
}

pub type Catalog { pub readonly meanings: Map<Text, Meaning> }

// In a lab report, these are far more often a word, a unit, an element or an abbreviation.
const ordinary_words: List<Text> = ["A 2", "A 2mm", "Am", "An", "Pa", "Pb", "PCNA", "PM3", "PMMA"]

pub fn built_in() -> Catalog {
  var catalog = Catalog { meanings: Map() }
  for setting in settings.all {
    for spelling in spellings_of(setting) {
      if not ordinary_words.has(spelling) { catalog.add_built_in(spelling, setting) }
    }
  }

  catalog
}

fn spellings_of(setting: Setting) -> List<Text> {
  var symbols = copy setting.full_symbols
  for full in setting.full_symbols { symbols.push_unique(full.shortened(setting.group)) }

  bare = symbols.flat_map(symbol => notation.spellings(symbol, setting.group))
  choice = setting.choice else return bare
  bare.flat_map(spelling => ["{spelling}", "{spelling}:{choice}", "{spelling} :{choice}"])
}

// A spelling that fits several settings stands for the first of them.
fn Catalog.add_built_in(edit self, spelling: Str, setting: Setting) {
  own = Meaning { group: setting.group, setting: setting.number }
  edit meaning = @meanings.get_or_insert(spelling, own)
  if meaning.group != own.group { panic("a built-in spelling fits two groups") }

  // By convention, a short monoclinic symbol means unique axis b, so that's no assumption.
  if meaning.setting != own.setting {
    meaning.is_assumed = not settings.numbered(meaning.setting).has_unique_axis_b()
  }
}

pub table Problem | message: LogLine {
  not_utf8        | "the line isn't UTF-8"
  bad_line        | "expected SPELLING = SYMBOL, as in H3 = R3:H"
  unknown_symbol  | "what follows the = isn't a known spelling"
  other_group     | "that spelling already stands for another group"
  other_setting   | "an earlier line gave that spelling another setting"
}

pub data BadLine { number: Int, problem: Problem }

// What the spelling stands for once these lines have been added, one after another.
spec fn Catalog.meaning_after(self, lines: [Line], spelling: Text) -> Meaning? {
  last = lines.last() else return @meanings.get(spelling)
  earlier = lines[..lines.size - 1]
  if last is :entry(entry) and entry.spelling == spelling {
    @meaning_given(earlier, entry)
  } else {
    @meaning_after(earlier, spelling)
  }
}

// An entry gives the meaning that its symbol has after the earlier lines.
spec fn Catalog.meaning_given(self, earlier: [Line], entry: Entry) -> Meaning? {
  known = try @meaning_after(earlier, entry.symbol)
  Meaning { ..known, is_assumed: known.is_assumed or entry.is_assumed }
}

spec fn names(lines: [Line], spelling: Text) -> Bool {
  any line in lines { line is :entry(entry) and entry.spelling == spelling }
}

// What's wrong with a line that follows these, if anything is.
spec fn Catalog.problem_after(self, earlier: [Line], line: Line) -> Problem? {
  match line {
    :skipped => none
    :malformed => :bad_line
    :not_utf8 => :not_utf8
    :entry(entry) => {
      given = @meaning_given(earlier, entry) else return :unknown_symbol
      known = try @meaning_after(earlier, entry.spelling)
      if known.group != given.group { return :other_group }
      if known != given and names(earlier, entry.spelling) { :other_setting } else { none }
    }
  }
}

spec fn Catalog.accepts(self, lines: [Line]) -> Bool {
  every i in 0..lines.size { @problem_after(lines[..i], lines[i]) is none }
}

// Adds the lines of all the user's files, as if they were one file.
pub fn Catalog.add_lines(edit self, lines: [Line]) {
  spec was = old self

  // A file is refused only for a mistake, and the first is reported.
  claim succeeds == was.accepts(lines)
  claim if fails BadLine { number, problem } {
    1 <= number <= lines.size
      and was.accepts(lines[..number - 1])
      and was.problem_after(lines[..number - 1], lines[number - 1]) == problem
  }

  // Every line is obeyed, and no later one undoes it.
  claim if succeeds {
    every i in 0..lines.size {
      if lines[i] is :entry(entry) {
        @meanings.get(entry.spelling) == was.meaning_given(lines[..i], entry)
      }
    }
  }

  // A spelling that the file doesn't name is neither added nor changed.
  claim every spelling: Text {
    names(lines, spelling) or @meanings.get(spelling) == was.meanings.get(spelling)
  }

  // No spelling is lost, or moved to another group.
  claim every spelling, meaning in was.meanings { @meanings.get(spelling)?.group == meaning.group }

  // A file can't pair a group with another group's setting.
  claim every _, meaning in @meanings {
    any _, known in was.meanings {
      known.group == meaning.group and known.setting == meaning.setting
    }
  }

  var added = Set<Text>()
  for index, line in lines {
    invariant every spelling: Text {
      @meanings.get(spelling) == was.meaning_after(lines[..index], spelling)
    }

    invariant every spelling: Text { added.has(spelling) == names(lines[..index], spelling) }
    invariant every spelling: Text {
      added.has(spelling) or @meanings.get(spelling) == was.meanings.get(spelling)
    }

    invariant was.accepts(lines[..index])
    invariant every i in 0..index {
      if lines[i] is :entry(entry) {
        @meanings.get(entry.spelling) is not none
          and @meanings.get(entry.spelling) == was.meaning_given(lines[..i], entry)
      }
    }

    @add_line(line, edit added) catch problem { fail BadLine { number: index + 1, problem } }
  }
}

fn Catalog.add_line(edit self, line: Line, edit added: Set<Text>) {
  entry = match line {
    :entry(entry) => entry
    :skipped => return
    :malformed => fail Problem.bad_line
    :not_utf8 => fail Problem.not_utf8
  }

  var meaning = @meanings.get(entry.symbol) else fail Problem.unknown_symbol
  if entry.is_assumed { meaning.is_assumed = true }
  if @meanings.get(entry.spelling) is some(known) {
    if known.group != meaning.group { fail Problem.other_group }
    if known != meaning and added.has(entry.spelling) { fail Problem.other_setting }
  }

  @meanings[entry.spelling] = meaning
  added.add(entry.spelling)
}
