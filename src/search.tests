import ./spellings_file

fn built_in_finder() -> Finder { Finder.of(catalog.built_in().meanings) }

fn finder_with(file: Str) -> Finder {
  var known = catalog.built_in()
  known.add_lines(spellings_file.parse(file))
  Finder.of(known.meanings)
}

fn Finder.found_in(self, text: Str) -> List<Text> {
  @mentions(text).map(mention => "{text[mention.start..mention.end]}={mention.meaning.group}")
}

test "the longest spelling that lies between word boundaries wins" {
  finder = built_in_finder()
  expect finder.found_in("P 21/c, P2_1/c (P121/c1) and P 1 21/c 1.")
    == ["P 21/c=14", "P2_1/c=14", "P121/c1=14", "P 1 21/c 1=14"]
  expect finder.found_in("P 21 21 21") == ["P 21 21 21=19"]
  expect finder.found_in("P 21 3 or P 21 3rd run") == ["P 21 3=198", "P 21=4"]
  expect finder.found_in("P1\u{304} P1") == ["P1\u{304}=2", "P1=1"]
  expect finder.found_in("Pnma/Cmcm") == ["Pnma=62", "Cmcm=63"]
  expect finder.found_in("XP21/c Pnma2 2Pnma éPnma Pnmaé P21₁").is_empty()
  expect finder.found_in("").is_empty()
}

test "a common typing is tagged whole, and an unlisted one by its start" {
  finder = built_in_finder()
  expect finder.found_in("P21/ c, P21 /c, P1¯, Fm3¯m, Pn¯3m, P2$_1$/c, P2<sub>1</sub>/c") == [
    "P21/ c=14", "P21 /c=14", "P1¯=2", "Fm3¯m=225", "Pn¯3m=224", "P2$_1$/c=14",
    "P2<sub>1</sub>/c=14",
  ]
  expect finder.found_in("P 1 bar, P 21 212, P21/x") == ["P 1=1", "P 21=4", "P21=4"]
}

test "a wrap adds one digit only to what isn't yet a whole spelling" {
  finder = built_in_finder()
  expect finder.found_in("P 21\n3, P\n21\n3, R 3\n2") == ["P 21=4", "P\n21=4", "R 3=146"]
  expect finder.found_in("P\n1, P 3\n2 1, P 3\n2\n1") == ["P\n1=1", "P 3\n2 1=150", "P 3\n2\n1=150"]
  expect finder.found_in("P m\n-3, R 3\n2:H") == ["P m\n-3=200", "R 3\n2:H=155"]
}

test "a user's spelling wraps whatever its spaces, and one space is the first choice" {
  finder =
    finder_with("P21/ x = P1\nP21/x = P2\nH  3 = R3\nH 4 = P4\nH  4 = P2\nH\t6 = P6\nx/y/ z = P3")
  expect finder.found_in("H  3, H \n3, H\n3, H 3, H\n\n3") == ["H  3=146", "H \n3=146", "H\n3=146"]
  expect finder.found_in("P21/\nx, H\n4, x/\ny/\nz") == ["P21/\nx=1", "H\n4=75", "x/\ny/\nz=143"]
  expect finder.found_in("H\t6, H\n6") == ["H\t6=168"]
}

test "a wrap after a slash is read as the built-in spelling with a space, before a user's" {
  finder = finder_with("P21/a = P1121/a\nP21/n = P1121/n\nP21/ n = P1121/n")
  mentions = finder.mentions("P21/a, P21/\na, P21/n, P21/\nn")
  expect mentions.map(mention => Int(mention.meaning.setting)) == [84, 83, 85, 85]
}

// In Latin-1, â is the first byte of UTF-8's —, and ¯ is the last of its ↯.
test "a Latin-1 spelling isn't found in part of a UTF-8 character" {
  finder = finder_with("xâ = P1\n¯1 = P-1")
  expect finder.found_in("x— ↯1 xâ ¯1") == ["xâ=1", "¯1=2"]
}

test "every built-in spelling is found whole, with its meaning" {
  finder = built_in_finder()
  for spelling, meaning in catalog.built_in().meanings {
    expect finder.mentions("in {spelling}.")
      == [Mention { start: 3, end: 3 + spelling.size, meaning }]
  }
}

// Returns the lattice letter, the parts and any choice, if the spelling has spaces between them
// all.
fn words_of(spelling: Str) -> (List<Text>, Text) {
  symbol_size = spelling.cut(':').0.trim_end().size
  glued = spelling[..symbol_size].replace(" /", "|/").replace("/ ", "/|")
  words = glued.words().map(word => word.replace("|", " "))
  (words, spelling[symbol_size..])
}

test "a three-part symbol means the same in each spacing that its group allows, in every style" {
  finder = built_in_finder()
  meanings = catalog.built_in().meanings
  var groups = Set<Int>()
  for spelling, meaning in meanings {
    (words, choice) = words_of(spelling)
    [lattice, first, second, third] = words else continue
    groups.add(meaning.group)
    for start in ["{lattice} {first}", "{lattice}{first}"] {
      for rest in [" {second} {third}", "{second}{third}", " {second}{third}"] {
        typed = "{start}{rest}{choice}"
        if meaning.group < 75 and rest == " {second}{third}" {
          expect not meanings.has(typed)
        } else if not ["A 2mm", "PCNA", "PMMA"].has(typed) {
          expect finder.mentions(typed) == [Mention { start: 0, end: typed.size, meaning }]
        }
      }
    }
  }

  // The other 48 groups have no symbol with three parts.
  expect groups.size == 182
}

// Returns the spelling with this wrap in each place that can have one, and then in all of them.
fn wrapped(spelling: Str, wrap: Str) -> List<Text> {
  var forms = List<Text>()
  for at, byte in spelling.bytes {
    if byte == ' ' { forms.push("{spelling[..at]}{wrap}{spelling[at + 1..]}") }
    if byte == '/' { forms.push("{spelling[..at + 1]}{wrap}{spelling[at + 1..]}") }
  }

  forms + [spelling.replace("/ ", "/").replace("/", "/ ").replace(" ", wrap)]
}

test "every built-in spelling means the same wrapped, but for the rule on one digit" {
  finder = built_in_finder()
  meanings = catalog.built_in().meanings
  wrap = each("\n", " \r\n\t ")
  for spelling, meaning in meanings {
    (before, last_word) = spelling.cut_last(' ')
    shorter = if last_word is some("1" | "2" | "3" | "4" | "6") {
      meanings.get(before)
    } else {
      none
    }

    for form in wrapped(spelling, wrap) {
      expected = if shorter is some(kept) and form[..form.size - 1].ends_with(wrap) {
        Mention { start: 3, end: 3 + form.size - wrap.size - 1, meaning: kept }
      } else {
        Mention { start: 3, end: 3 + form.size, meaning }
      }

      expect finder.mentions("in {form}.") == [expected]
    }
  }
}

// There are few pieces, so that spellings often nest, overlap and touch.
table Piece       | text: Str | is_word: Bool | is_whitespace: Bool {
  letter          | "P"       | true          | false
  digit           | "1"       | true          | false
  accented        | "é"       | true          | false
  space           | " "       | false         | true
  dash            | "–"       | false         | false
  slash           | "/"       | false         | false
  tab             | "\t"      | false         | true
  line_feed       | "\n"      | false         | true
  carriage_return | "\r"      | false         | true
}

fn text_of(pieces: [Piece]) -> Text { pieces.map(piece => piece.text).join("") }

fn is_one_wrap(run: [Piece]) -> Bool {
  text_of(run).trim_chars(ascii_set(" \t")) is "\n" | "\r\n" | "\r"
}

// Tries each way to put the span on one line. No spelling here has over three spaces in a row.
fn meaning_of(spellings: Map<Text, Meaning>, span: [Piece]) -> Meaning? {
  runs = span.chunks_by(piece => piece.is_whitespace)
  var lines: List<Text> = [""]
  for index, run in runs {
    lines = lines.flat_map(line => {
      if not (0 < index < runs.size - 1 and is_one_wrap(run)) { return [line + text_of(run)] }
      spaced: List<Text> = ["{line} ", "{line}  ", "{line}   "]
      if line.ends_with("/") { spaced + [line] } else { spaced }
    })

    lines.retain(line => spellings.any((spelling, _) => spelling.starts_with(line)))
    if lines.is_empty() { return none }
  }

  lines.filter_map(line => spellings.get(line)).first()
}

fn has_lone_digit(spellings: Map<Text, Meaning>, span: [Piece]) -> Bool {
  runs = span.chunks_by(piece => piece.is_whitespace)
  [.., wrap, last] = runs else return false
  text_of(last) == "1"
    and is_one_wrap(wrap)
    and meaning_of(spellings, span[..span.size - wrap.size - 1]) is not none
}

// The spec's rule, by trying every span. It works on pieces, so it never has to decode a character.
fn model(spellings: Map<Text, Meaning>, pieces: [Piece]) -> List<Mention> {
  var mentions = List<Mention>(), taken = 0
  for start in 0..pieces.size {
    for end in reverse start + 1..pieces.size + 1 {
      is_touched =
        (start > 0 and pieces[start - 1].is_word) or (end < pieces.size and pieces[end].is_word)
      if start < taken or is_touched { continue }
      meaning = meaning_of(spellings, pieces[start..end]) else continue
      if has_lone_digit(spellings, pieces[start..end]) { continue }
      mentions.push(Mention {
        start: text_of(pieces[..start]).size,
        end: text_of(pieces[..end]).size,
        meaning,
      })

      taken = end
    }
  }

  mentions
}

fn expect_same_as_model(words: [List<Piece>], texts: [List<Piece>]) {
  var spellings = Map<Text, Meaning>()
  for index, word in words {
    if not word.is_empty() {
      spellings[text_of(word)] = Meaning { group: 1, setting: index + 1 }
    }
  }

  finder = Finder.of(spellings)
  for text in texts {
    expect finder.mentions(text_of(text)) == model(spellings, text)
  }
}

// Each spelling is a stretch of the text, put on one line, so that there's something to find.
fn stretches_of(pieces: [Piece], stretches: [(u8, u8)]) -> List<List<Piece>> {
  stretches.map(((from, size)) => {
    stretch = pieces[Int(from) % (pieces.size + 1)..].first_items(1 + Int(size) % 5)
    stretch
      .filter(piece => piece != :carriage_return)
      .map(piece => if piece == :line_feed { Piece.space } else { piece })
  })
}

test "agrees with a model, for any spellings" (pieces: List<Piece>, stretches: [(u8, u8); 12]) {
  expect_same_as_model(stretches_of(pieces, stretches), [copy pieces])
}

// In Latin-1, the first pair's bytes could start a UTF-8 character, and the second's continue one.
test "a text has the same mentions in Latin-1 as in UTF-8" (
  pieces: List<Piece>,
  stretches: [(u8, u8); 12],
) {
  (letter, sign) = each(("é", "×"), ("¹", "¯"))
  var spellings = Map<Text, Meaning>()
  for index, word in stretches_of(pieces, stretches) {
    spelling = text_of(word).replace("é", letter).replace("–", sign)
    spellings[spelling] = Meaning { group: 1, setting: index + 1 }
  }

  finder = Finder.of(spellings)
  text = text_of(pieces).replace("é", letter).replace("–", sign)
  expected = finder.mentions(text).map(mention => Mention {
    ..mention,
    start: text[..mention.start].char_count(),
    end: text[..mention.end].char_count(),
  })

  expect finder.mentions(text.char_list().map(c => u8(Int(c)))) == expected
}

// Each way in which a report may store the character. Latin-1's ü never starts a UTF-8 character.
fn stored_forms(c: Char) -> List<List<u8>> {
  utf8 = concat(["{c}"])
  match c {
    ' ' => [utf8, concat(["\u{a0}"]), [0xa0]]
    '–' => [utf8, [0x96]]
    '¯' | 'ü' => [utf8, [u8(Int(c))]]
    else => [utf8]
  }
}

// The choices say how to store each character, and are used again if they run out.
fn Finder.expect_same_when_stored(self, text: Str, choices: [u8]) {
  stored = List.filled_by(text.char_count(), index => {
    forms = stored_forms(text.char_list()[index])
    copy forms[Int(choices[index % choices.size]) % forms.size]
  })

  expected = @mentions(text).map(mention => Mention {
    ..mention,
    start: stored[..text[..mention.start].char_count()].sum(bytes => bytes.size),
    end: stored[..text[..mention.end].char_count()].sum(bytes => bytes.size),
  })

  expect @mentions(stored.flat_map(bytes => copy bytes)) == expected
}

// In UTF-8, à ends with the byte of Latin-1's no-break space, and Ö with that of the Windows dash.
test "a text has the same mentions however each space, dash and letter is stored" (
  pieces: List<Piece>,
  stretches: [(u8, u8); 12],
  choices: [u8; 16],
) {
  letter = each("à", "Ö", "ü")
  var spellings = Map<Text, Meaning>()
  for index, word in stretches_of(pieces, stretches) {
    spellings[text_of(word).replace("é", letter)] = Meaning { group: 1, setting: index + 1 }
  }

  Finder.of(spellings).expect_same_when_stored(text_of(pieces).replace("é", letter), choices)
}

test "every built-in spelling is found however each of its characters is stored" {
  finder = built_in_finder()
  choices: [u8; 3] = each([1, 1, 1], [2, 1, 0])
  for spelling, _ in catalog.built_in().meanings {
    finder.expect_same_when_stored(spelling, choices)
  }
}

const words_to_wrap: List<List<Piece>> = [[:letter], [:digit], [:digit, :digit], [:letter, :slash]]

const gaps: List<List<Piece>> = [
  [:line_feed],
  [:space],
  [:carriage_return, :line_feed],
  [:space, :carriage_return, :tab, :space],
  [:tab, :line_feed],
  [:line_feed, :space, :line_feed],
  [:line_feed, :carriage_return],
  [:space, :space],
  [:tab],
  [],
]

// The spellings have the text's words, but with up to two spaces in each gap.
test "agrees with a model, for words with any gaps" (drawn: [(u8, u8, u8); 10]) {
  words = drawn.map(((word, _, _)) => words_to_wrap[Int(word) % words_to_wrap.size])
  var text = List<Piece>(), spellings = List<List<Piece>>()
  for index, (_, gap, spacing) in drawn {
    text += words[index] + gaps[Int(gap) % gaps.size]

    var spelling = words[index]
    spellings.push(spelling)
    for next in words[index + 1..].first_items(Int(spacing) % 4) {
      spelling += List.filled((Int(spacing) / 4 + 1) % 3, Piece.space) + next
      spellings.push(spelling)
    }
  }

  expect_same_as_model(spellings, [text])
}

fn expect_same_up_to_six(pieces: [Piece], words: [List<Piece>]) {
  var texts: List<List<Piece>> = [[]]
  for _ in 0..6 {
    texts = texts.flat_map(text => pieces.map(piece => text + [piece]))
    expect_same_as_model(words, texts)
  }
}

test "agrees with a model, for every line of up to six pieces" {
  expect_same_up_to_six(
    [:letter, :digit, :accented, :space, :dash],
    [
      [:letter],
      [:letter, :digit],
      [:letter, :space, :digit],
      [:letter, :space, :digit, :space, :digit],
      [:space, :letter],
      [:digit, :dash],
      [:digit, :space, :letter],
    ],
  )
}

test "agrees with a model, for every way to wrap up to six pieces" {
  expect_same_up_to_six(
    [:letter, :digit, :space, :slash, :line_feed, :carriage_return],
    [
      [:letter],
      [:letter, :space, :digit],
      [:letter, :space, :digit, :space, :digit],
      [:letter, :slash, :letter],
      [:letter, :slash, :space, :letter],
      [:letter, :slash, :digit],
      [:digit, :slash],
      [:digit, :slash, :digit],
      [:digit, :space, :digit, :digit],
      [:digit, :space, :space, :letter],
    ],
  )
}
