// Returns what each spelling stands for, as "group setting", or "-" if it isn't in the catalog.
fn Catalog.look_up(self, spellings: [Str]) -> List<Text> {
  spellings.map(spelling => {
    meaning = @meanings.get(spelling) else return "-"
    "{meaning.group} {meaning.setting_label()}"
  })
}

fn Catalog.add_file(edit self, file: [u8]) { @add_lines(spellings_file.parse(file)) }

fn Catalog.expect_all(self, expected: Str, spellings: [Str]) {
  expect @look_up(spellings) == spellings.map(_ => "{expected}")
}

test "the ways to spell one symbol all stand for the same setting" {
  catalog = built_in()
  catalog.expect_all("14 81", ["P 21/c", "P2_1/c", "P121/c1", "P 1 21/c 1"])
  catalog.expect_all("14 81", ["P2(1)/c", "P2₁/c", `P2_{1}/c`, "P2~1~/c", "P21/C", "P 21 / c"])
  catalog.expect_all("19 115", ["P212121", "P 212121", "P21 21 21", "P2(1)2(1)2(1)"])
  catalog.expect_all("2 2", ["P-1", "P -1", "P−1", "P–1", "P1\u{304}", "P1\u{305}", "P1bar"])
  catalog.expect_all("62 292", ["Pnma", "P n m a", "PNMA", "P 21/n 21/m 21/a"])
  catalog.expect_all("64 304", ["Cmca", "Cmce", "C 2/m 2/c 21/e"])
  catalog.expect_all("194 488", ["P63/mmc", "P 63/m m c", "P6₃/mmc", "P 63/m 2/m 2/c"])
  catalog.expect_all("225 523", ["Fm-3m", "Fm3m", "FM3M", `Fm\bar{3}m`, "F 4/m -3 2/m"])
}

test "symbols that look alike are told apart" {
  catalog = built_in()
  expect catalog.look_up(["P21/n", "P21/a", "P1121/a", "P21/c11"])
    == ["14 82", "14 83", "14 84", "14 89"]
  expect catalog.look_up(["P321", "P3121", "P3221", "P32", "P3", "P-3"])
    == ["150 439", "152 441", "154 443", "145 432", "143 430", "147 435"]
  expect catalog.look_up(["Pbnm", "Pmna", "P4212", "P4222"])
    == ["62 294", "53 251", "90 367", "93 370"]
}

test "a setting that the spelling leaves open is marked as assumed" {
  catalog = built_in()
  expect catalog.look_up(["Fd-3m", "Fd-3m:1", "F d -3 m :2"]) == ["227 525?", "227 525", "227 526"]
  expect catalog.look_up(["R-3m", "R-3m:H", "R-3m:R"]) == ["166 458?", "166 458", "166 459"]
  expect catalog.look_up(["P21/b", "Cmme", "Cmma", "Cmmb"])
    == ["14 86?", "67 316?", "67 316", "67 317"]
}

test "every setting has a spelling that stands for it alone" {
  catalog = built_in()
  for setting in settings.all {
    suffix = if setting.choice is some(choice) { ":{choice}" } else { "" }
    catalog.expect_all("{setting.group} {setting.number}", [
      setting.full_symbols[0].spaced() + suffix,
    ])
  }
}

// How README.md's styles write the screw axis 21 and the bar in -1, with a # for the 1.
const screw_styles: List<Text> = ["#", "_#", "(#)", `_{#}`, "~#~", "$_#$", `$_{#}$`, "<sub>#</sub>"]
const subscripts: List<Text> = ["₁", "₂", "₃", "₄", "₅"]

const bar_styles: List<Text> = [
  "-#",
  "−#",
  "–#",
  "#\u{304}",
  "#\u{305}",
  "#bar",
  "#-bar",
  "#(bar)",
  "#BAR",
  "#-BAR",
  "#(BAR)",
  `\bar{#}`,
  "#¯",
  "¯#",
  "\u{2010}#",
  "\u{2011}#",
]

const slash_styles: List<Text> = ["/", " / ", "/ ", " /"]

// Returns a symbol that has spaces between its parts, in each style of screw axis and bar.
fn in_each_style(symbol: Str) -> List<Text> {
  var styled = List<Text>()
  for screw_style in 0..=screw_styles.size {
    for bar_style in bar_styles {
      var text = copy symbol
      for screw in ["21", "31", "32", "41", "42", "43", "61", "62", "63", "64", "65"] {
        typed =
          screw_styles.get(screw_style)?.replace("#", screw[1..]) else subscripts[screw[1] - '1']
        text = text.replace(" {screw}", " {screw[..1]}{typed}")
      }

      for digit in ["1", "3", "4", "6"] {
        text = text.replace(" -{digit}", " {bar_style.replace("#", digit)}")
      }

      styled.push_unique(text)
    }
  }

  styled
}

// Returns the setting's symbols in each form, style and spacing that README.md lists.
fn documented_spellings(setting: Setting) -> List<Text> {
  var forms = List<Text>()
  for full in setting.full_symbols {
    forms += [full.spaced(), full.shortened(setting.group).spaced()]
  }

  if setting.group >= 195 { forms += forms.map(form => form.replace("-3", "3")) }
  forms += forms.filter(form => form.size > 3).map(form => form.upper_ascii())

  // A | stands in for the symbol's own slash, since </sub> has one too.
  var spellings = List<Text>()
  for form in forms.flat_map(plain => in_each_style(plain.replace("/", "|"))) {
    (lattice, apart) = (form[..1], form[2..])
    var spacings: List<Text> = [apart, apart.replace(" ", "")]
    if setting.group >= 75 and apart.words().list() is [first, second, third] {
      spacings.push("{first} {second}{third}")
    }

    for parts in spacings.flat_map(
      spaced => slash_styles.map(slash => spaced.replace("|", slash))
    ) {
      spellings += ["{lattice} {parts}", "{lattice}{parts}"]
    }
  }

  choice = setting.choice else return spellings
  spellings.flat_map(bare => [bare, "{bare}:{choice}", "{bare} :{choice}"])
}

test "just the documented spellings are built in, each for the first setting that it fits" {
  var fitting = Map<Text, List<Int>>()
  for setting in settings.all {
    for spelling in documented_spellings(setting) {
      fitting.get_or_insert(spelling, []).push_unique(setting.number)
    }
  }

  meanings = built_in().meanings
  left_out: List<Text> = ["A 2", "A 2mm", "Am", "An", "PCNA", "PM3", "PMMA", "Pa", "Pb"]
  expect fitting.keys().filter(spelling => not meanings.has(spelling)).sorted() == left_out
  for spelling, meaning in meanings {
    fits = (fitting.get(spelling) else []).map(number => settings.numbered(number))
    expect fits.first()?.number == meaning.setting
    expect fits.all(setting => setting.group == meaning.group)

    // Unique axis b is no assumption, if that leaves just one setting.
    is_settled = fits.size == 1 or fits.count(setting => setting.has_unique_axis_b()) == 1
    expect meaning.is_assumed == not is_settled
  }
}

// A wrap is proved to change only whitespace, so no wrapping can give a symbol other numbers.
test "built-in spellings that differ only in their spaces mean the same" {
  var by_letters = Map<Text, Meaning>()
  for spelling, meaning in built_in().meanings {
    expect by_letters.get_or_insert(spelling.words().list().join(""), meaning) == meaning
  }
}

test "ordinary words aren't symbols" {
  catalog = built_in()
  catalog.expect_all("-", ["An", "Pa", "Pb", "A 2", "PMMA", "PM", "CC", "p21", ""])
  expect catalog.look_up(["A n", "P1a1", "Pmma", "Pm", "Cc"])
    == ["9 40", "7 23", "51 239", "6 18", "9 39"]
}

test "a file adds spellings" {
  var catalog = built_in()
  catalog.add_file("\u{feff}# Ours\r\n\r\n H 3 = R3:H\r\nC-1=P-1?\nNo. = 14 =\u{a0}P21/c\nH3 = H 3")
  expect catalog.look_up(["H 3", "C-1", "No. = 14", "H3", "P21/c", "# Ours"])
    == ["146 433", "2 2?", "14 81", "146 433", "14 81", "-"]
}

test "a file's lines may end as a report's do" {
  var catalog = built_in()
  end = each("\n", "\r\n", "\r")
  catalog.add_file("# Ours{end}H3 = R3:H{end}H32 = R32:H{end}")
  expect catalog.look_up(["H3", "H32"]) == ["146 433", "155 444"]
  expect catalog.add_file("{end}{end}H3") fails BadLine { number: 3, problem: :bad_line }
}

test "two files that were joined both take effect, though each had a byte-order mark" {
  var catalog = built_in()
  catalog.add_file("\u{feff}H3 = R3:H\r\n" + "\u{feff}H32 = R32:H\r\n")
  expect catalog.look_up(["H3", "H32"]) == ["146 433", "155 444"]
}

test "a file may settle a built-in spelling's setting, and repeat itself" {
  var catalog = built_in()
  catalog.add_file("Fd-3m = Fd-3m:2\nFd-3m = F d -3 m :2\n")
  expect catalog.look_up(["Fd-3m", "Fd3m"]) == ["227 526", "227 525?"]
}

test "a mistake in a file is reported with its line" {
  var catalog = built_in()
  latin_1: [u8; 1] = [0xe9]
  expect catalog.add_file(concat(["\n", latin_1])) fails BadLine { number: 2, problem: :not_utf8 }
  expect catalog.add_file("H3") fails BadLine { number: 1, problem: :bad_line }
  expect catalog.add_file(" = P1") fails BadLine { number: 1, problem: :bad_line }
  expect catalog.add_file("H3 =") fails BadLine { number: 1, problem: :unknown_symbol }
  expect catalog.add_file("H3 = 146") fails BadLine { number: 1, problem: :unknown_symbol }
  expect catalog.add_file("Pnma = P1") fails BadLine { number: 1, problem: :other_group }
  expect catalog.add_file("x = P21/c\n#\nx = P21/n") fails BadLine {
    number: 3,
    problem: :other_setting,
  }
}
