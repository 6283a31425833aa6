fn built_in_finder() -> Finder {
  Finder.of(catalog.built_in().meanings) else panic("no finder")
}

fn Finder.found_in(self, text: Str) -> List<Text> {
  @mentions(text).map(mention => "{text[mention.start..mention.end]}={mention.meaning.group}")
}

test "the longest spelling that lies between word boundaries wins" {
  finder = built_in_finder()
  expect finder.found_in("P 21/c, P2_1/c (P121/c1) and P 1 21/c 1.")
    == ["P 21/c=14", "P2_1/c=14", "P121/c1=14", "P 1 21/c 1=14"]
  expect finder.found_in("P 21 21 21") == ["P 21 21 21=19"]
  expect finder.found_in("P 21 3 or P 21 3rd run") == ["P 21 3=198", "P 21=4"]
  expect finder.found_in("P1\u{304} P1") == ["P1\u{304}=2", "P1=1"]
  expect finder.found_in("Pnma/Cmcm") == ["Pnma=62", "Cmcm=63"]
  expect finder.found_in("XP21/c Pnma2 2Pnma éPnma Pnmaé P21₁").is_empty()
  expect finder.found_in("").is_empty()
}

test "every built-in spelling is found whole, with its meaning" {
  finder = built_in_finder()
  for spelling, meaning in catalog.built_in().meanings {
    expect finder.mentions("in {spelling}.")
      == [Mention { start: 3, end: 3 + spelling.size, meaning }]
  }
}

// Returns the lattice letter, the parts and any choice, if the spelling has spaces between them
// all.
fn words_of(spelling: Str) -> (List<Text>, Text) {
  symbol_size = spelling.cut(':').0.trim_end().size
  words = spelling[..symbol_size].replace(" / ", "|").words().map(word => word.replace("|", " / "))
  (words, spelling[symbol_size..])
}

test "a three-part symbol means the same in each spacing that its group allows, in every style" {
  finder = built_in_finder()
  meanings = catalog.built_in().meanings
  var groups = Set<Int>()
  for spelling, meaning in meanings {
    (words, choice) = words_of(spelling)
    [lattice, first, second, third] = words else continue
    groups.add(meaning.group)
    for start in ["{lattice} {first}", "{lattice}{first}"] {
      for rest in [" {second} {third}", "{second}{third}", " {second}{third}"] {
        typed = "{start}{rest}{choice}"
        if meaning.group < 75 and rest == " {second}{third}" {
          expect not meanings.has(typed)
        } else if not ["A 2mm", "PCBM", "PCNA", "PMMA"].has(typed) {
          expect finder.mentions(typed) == [Mention { start: 0, end: typed.size, meaning }]
        }
      }
    }
  }

  // The other 48 groups have no symbol with three parts.
  expect groups.size == 182
}

// There are few pieces, so that spellings often nest, overlap and touch.
table Piece | text: Str | is_word: Bool {
  letter    | "P"       | true
  digit     | "1"       | true
  accented  | "é"       | true
  space     | " "       | false
  dash      | "–"       | false
}

fn text_of(pieces: [Piece]) -> Text { pieces.map(piece => piece.text).join("") }

// The spec's rule, by trying every span. It works on pieces, so it never has to decode a character.
fn model(spellings: Map<Text, Meaning>, pieces: [Piece]) -> List<Mention> {
  var mentions = List<Mention>(), taken = 0
  for start in 0..pieces.size {
    for end in reverse start + 1..pieces.size + 1 {
      is_touched =
        (start > 0 and pieces[start - 1].is_word) or (end < pieces.size and pieces[end].is_word)
      if start < taken or is_touched { continue }
      meaning = spellings.get(text_of(pieces[start..end])) else continue
      mentions.push(Mention {
        start: text_of(pieces[..start]).size,
        end: text_of(pieces[..end]).size,
        meaning,
      })

      taken = end
    }
  }

  mentions
}

fn expect_same_as_model(words: [List<Piece>], texts: [List<Piece>]) {
  var spellings = Map<Text, Meaning>()
  for index, word in words {
    if not word.is_empty() {
      spellings[text_of(word)] = Meaning { group: 1, setting: index + 1 }
    }
  }

  finder = Finder.of(spellings) else panic("no finder")
  for text in texts {
    expect finder.mentions(text_of(text)) == model(spellings, text)
  }
}

// Each spelling is a stretch of the text, so that there's something to find.
test "agrees with a model, for any spellings" (pieces: List<Piece>, stretches: [(u8, u8); 12]) {
  words = stretches.map(((from, size)) => {
    copy pieces[Int(from) % (pieces.size + 1)..].first_items(1 + Int(size) % 5)
  })

  expect_same_as_model(words, [copy pieces])
}

test "agrees with a model, for every text of up to six pieces" {
  var texts: List<List<Piece>> = [[]]
  for _ in 0..6 {
    texts = texts.flat_map(text => Piece.all.map(piece => text + [piece]))
    expect_same_as_model(
      [
        [:letter],
        [:letter, :digit],
        [:letter, :space, :digit],
        [:letter, :space, :digit, :space, :digit],
        [:space, :letter],
        [:digit, :dash],
        [:digit, :space, :letter],
      ],
      texts,
    )
  }
}
