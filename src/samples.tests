import csv
import random
import unicode
import ./catalog { Meaning }

fn table_for(report: [u8]) -> Text {
  lines("r", report, Finder.of(catalog.built_in().meanings), Wording.of([], []))
}

test "a sample has a row for each group, by number, with each setting and line once" {
  report = "Sample: a\nspace group Pnma; space group P21/n; space group P21/c\n"
    + "Sample: b\nSample: a\nspace group\nP21/n, but not P21/a"
  expect table_for(report)
    == "r,a,14,P21/c,81 82,2 6,several\nr,a,62,Pnma,292,2,several\nr,b,,,,,none\n"
}

test "the text before the first heading comes first only if it states a symbol" {
  rest = "\nSample: a\nSample:\nspace group P1"
  expect table_for("P1" + rest) == "r,a,,,,,none\nr,,1,P1,1,4,\n"
  expect table_for("space group P1" + rest) == "r,,1,P1,1,1 4,\nr,a,,,,,none\n"
}

test "a sample's name can't break the table or run as a formula" {
  rows = csv.rows(table_for("Sample: =1+1\nSample: a,\"b\"\nSample: @x\nspace group P1"), ',')
  expect rows.map(row => row[1]) == ["'=1+1", "a,\"b\"", "'@x"]
}

test "a row has the warnings of all its symbols, in order, and of no others" {
  report = "space groups P 21\n21 21, P212121/x; space group P212121 #18, P1\nP212121 #1"
  expect table_for(report)
    == "r,,1,P1,1,2,several\nr,,19,P212121,115,1 2,number short wrapped several\n"
}

test "a stray character in a symbol never gives another group without a warning" {
  finder = Finder.of(catalog.built_in().meanings)
  wording = Wording.of([], [])
  for setting in settings.all {
    symbol = setting.full_symbols[0].shortened(setting.group).compact()
    for at in 2..symbol.size {
      var strays: List<Str> = ["_", "(", "*", "\\", "\u{2044}", "\u{202f}", "\u{8}"]
      if symbol[at].is_digit() { strays += [".", ","] }
      for stray in strays {
        report = "space group {symbol[..at]}{stray}{symbol[at..]}"
        for row in table_of("r", report, finder, wording) {
          expect row[2] == "{setting.group}" or row[6] != ""
        }
      }
    }
  }
}

// The model follows the rules forward from each cue, and tries every way to read each gap. It works
// on the characters of the report itself, with the symbols that `tag` finds there.
data Model { chars: List<Char> }
data Symbol { start: Int, end: Int, meaning: Meaning }

fn Model.text(self, from: Int, to: Int) -> Text {
  @chars[min(from, @chars.size)..min(to, @chars.size)].map(c => "{c}").join("")
}

fn Model.is_word_at(self, at: Int) -> Bool {
  @chars.get(at) is some(c) and (unicode.is_letter(c) or c.is_digit())
}

fn Model.ends_line(self, at: Int) -> Bool {
  @chars[at] == '\n' or (@chars[at] == '\r' and @chars.get(at + 1) != '\n')
}

fn Model.breaks_in(self, from: Int, to: Int) -> Int {
  List.filled_by(to - from, i => from + i).count(at => @ends_line(at))
}

// Each of these three returns every place that's reached from any of the starts.
fn Model.after_run(self, starts: [Int], set: Str, max_breaks: Int = 0) -> List<Int> {
  starts.flat_map(start => {
    var ends: List<Int> = [start]
    for at in start..@chars.size {
      if not set.contains("{@chars[at]}") or @breaks_in(start, at + 1) > max_breaks { break }
      ends.push(at + 1)
    }

    ends
  })
}

fn Model.after_gap(self, starts: [Int]) -> List<Int> { @after_run(starts, " \t\r\n", 1) }

// In a pattern, ~ is a gap.
fn Model.after(self, starts: [Int], patterns: [Str]) -> List<Int> {
  is_in_word = List.filled_by(@chars.size + 1, at => @is_word_at(at - 1) and @is_word_at(at))
  patterns.flat_map(pattern => {
    var places = starts.filter(at => not is_in_word[at])
    for c in pattern.lower_ascii().chars {
      places = if c == '~' {
        @after_gap(places)
      } else {
        places.filter(at => @chars.get(at)?.lower_ascii() == c).map(at => at + 1)
      }
    }

    places.filter(at => not is_in_word[at])
  })
}

fn Model.headings(self) -> List<(Int, Text)> {
  var found = List<(Int, Text)>()
  for start in 0..@chars.size {
    if start > 0 and not @ends_line(start - 1) { continue }
    indents = @after_run([start], " \t\u{c}\u{feff}")
    label_end = @after(indents, ["Sample:", "Probe", "Probe No."]).max() else continue
    name_start = @after_run([label_end], " \t").max() else panic("a run may be empty")
    rest = @text(name_start, @chars.size) + "\n"
    end = ["\t", "  ", ", ", "\r", "\n"].filter_map(ending => rest.find_bytes(ending)).min()
    found.push((start, rest[..end else panic("the line has no end")].trim_chars(" ")))
  }

  found
}

fn Model.is_within_reach(self, from: Int, to: Int) -> Bool {
  between = List.filled_by(to - from, i => from + i)
  lines =
    @text(from, to).replace("\r\n", "\n").replace("\r", "\n").replace(" ", "").replace("\t", "")
  between.count(at => @is_word_at(at) and not @is_word_at(at - 1)) <= 5
    and not lines.contains("\n\n")
    and not @headings().any(((start, _)) => from <= start <= to)
    and not between.any(at => {
      @text(at, at + 2) is ". " | ".\t" | ".\r" | ".\n"
        and unicode.is_letter(@chars[at - 1])
        and @after([max(at - 2, 0)], ["No."]).is_empty()
    })
}

// Returns the digits of the symbol's number, and where that may end.
fn Model.number(self, symbol: Symbol) -> (Text, List<Int>)? {
  signs = @after([symbol.end], ["~No.", "~#", "~(~No.", "~(~#", "~,~No.", "~,~#"])
  start = try @after_gap(signs).first_where(at => @chars.get(at) is some('0'..='9'))
  end = try @after_run([start], "0123456789").max()
  (@text(start, end), @after([end], ["~)"]) + [end])
}

fn Model.stated(self, symbols: [Symbol]) -> List<Symbol> {
  everywhere = List.filled_by(@chars.size, at => at)
  phrases: List<Str> = [
    "space~group", "space~groups", "space-group", "space_group_name_H-M", "in~x.",
  ]
  cue_ends = @after(everywhere, phrases)
  var stated = List<Symbol>(), ends = List<Int>()
  for symbol in symbols {
    leading =
      List.filled_by(symbol.start + 1, at => symbols.first_where(s => s.start >= at) == symbol)
    separated = @after_gap(ends.filter(end => leading.get(end) == true))
    listed = @after(separated, [",", "or"])
      + @after(@after_gap(@after(separated, [","])), ["or"])
      + @after(@after_gap(@after(separated, ["or"])), [","])
    if @after_gap(listed).has(symbol.start)
        or cue_ends.any(end => leading.get(end) == true and @is_within_reach(end, symbol.start)) {
      stated.push(symbol)
      ends += [symbol.end]
      if @number(symbol) is some((_, number_ends)) { ends += number_ends }
    }
  }

  stated
}

fn Model.has_more_after(self, end: Int) -> Bool {
  @chars.get(end) == '/' or @after_gap([end]).any(next => {
    (@text(end, next) == " " or @breaks_in(end, next) == 1)
      and (@chars.get(next) is some('0'..='9') or @after([next], ["bar"]).size > 0)
  })
}

fn Model.is_touched(self, symbol: Symbol) -> Bool {
  next = @text(symbol.end, symbol.end + 1)
  is_decimal = next is "." | "," and @chars.get(symbol.end + 1) is some('0'..='9')
  is_stray = next != "" and not " \t\r\n\u{c}.,;:?!)]'\"".contains(next)
  @number(symbol) is none and (is_decimal or is_stray)
}

fn Model.row(self, own: [Symbol], has_others: Bool) -> List<Text> {
  group = own[0].meaning.group
  warnings: List<(Text, Bool)> = [
    ("number", own.any(s => @number(s) is some((digits, _)) and digits.to_int() != Int(group))),
    ("short", own.any(s => @has_more_after(s.end) or @is_touched(s))),
    ("wrapped", own.any(s => @breaks_in(s.start, s.end) > 0)),
    ("several", has_others),
  ]
  [
    "{group}",
    settings.group_name(group),
    Set.of(own.map(s => s.meaning.setting)).keys().sorted().map(n => "{n}").join(" "),
    Set.of(own.map(s => 1 + @breaks_in(0, s.start))).keys().sorted().map(n => "{n}").join(" "),
    warnings.filter(warning => warning.1).map(warning => warning.0).join(" "),
  ]
}

fn modeled_table(report: Str, finder: Finder) -> List<List<Text>> {
  model = Model { chars: report.replace("\u{a0}", " ").char_list() }
  stated = model.stated(finder.mentions(report).map(mention => Symbol {
    start: report[..mention.start].char_count(),
    end: report[..mention.end].char_count(),
    meaning: mention.meaning,
  }))

  var starts = model.headings()
  if starts.is_empty() or stated.any(s => s.start < starts[0].0) { starts.insert(0, (0, "")) }

  var rows = List<List<Text>>()
  for name in Set.of(starts.map(start => start.1)) {
    own = stated.filter(s => starts.last_where(start => start.0 <= s.start)?.1 == name)
    groups = Set.of(own.map(s => s.meaning.group)).keys().sorted()
    if groups.is_empty() { rows.push(["r", name, "", "", "", "", "none"]) }
    for group in groups {
      rows.push(["r", name] + model.row(own.filter(s => s.meaning.group == group), groups.size > 1))
    }
  }

  rows
}

const few_spellings = Map.of_pairs<Text, Meaning>([
  ("P1", Meaning { group: 1, setting: 1 }),
  ("P 21", Meaning { group: 4, setting: 6 }),
  ("P 21/c", Meaning { group: 14, setting: 81 }),
  ("P 21/n", Meaning { group: 14, setting: 82 }),
])

// A report is drawn as words, each with what separates it from the next. Repeats add weight.
const word_choices = "space group|space group|SPACE\ngroups|spacegroup|space-group|in x.|space|"
  + "group|_space_group_name_H-M|\nSample: a|\n\u{c} sample:|\n\u{feff}Probe|\nProbe No.|"
  + "P1|P1|P1,|P1 or|P 21|P\n21|P 21/c|P 21/\nn|P1 (No. 1),|P 21 #14|"
  + "or|or|No.|(no.|#|1|14)|bar|a|é|is not yet|a b c d"

const spacing_choices = " | | | | |\u{a0}||\n| \n\t|\n \n|\t|  |, |,|. |.|/|(|-|;|\u{c}|\u{202f}"

fn draw(choices: Str, edit rng: random.Rng) -> Text {
  listed = choices.split('|').list()
  listed[rng.below(listed.size)]
}

test "the table agrees with a model, and is the same for each line ending" (seed: Int) {
  finder = Finder.of(few_spellings)
  wording = Wording.of(["Probe", "Probe No."], ["in x."])
  var rng = random.new(seed)
  for _ in 0..10 {
    var report = ""
    for _ in 0..rng.below(30) {
      report.add(draw(word_choices, edit rng))
      report.add(draw(spacing_choices, edit rng))
    }

    written = lines("r", report, finder, wording)
    for ending in ["\n", "\r\n", "\r"] {
      stored = report.replace("\n", ending)
      expect lines("r", stored, finder, wording) == written
      expect csv.rows(written, ',').map(row => row.map(cell => csv.unescape_formula(cell)))
        == modeled_table(stored, finder)
    }
  }
}
