// Whether a symbol at the end of this text would be within reach of a cue.
fn reaches_end(text: Str, phrases: [Text] = built_in) -> Bool {
  reach(phrases.map(phrase => Cue.of(phrase)), text + "P1", 0, text.size)
}

test "a cue ignores case, and its space stands for any gap" {
  gap = each("", " ", "\t  ", "\n", " \n\t")
  expect reaches_end("Space{gap}GROUP ") and reaches_end("space{gap}groups ")
  expect not reaches_end("space\n{gap}\ngroup ")
}

test "a cue is never part of a word" {
  expect reaches_end("_symmetry_space_group_name_H-M '") and reaches_end("(space-group)")
  expect not reaches_end(
    each("subspace group ", "space grouping ", "space-groups ", "éspace group ")
  )
}

test "a cue reaches past five words, but not six" {
  word = each("a ", "12,", "é₁ ", "e\u{301}e-", "x_", "結\n")
  expect reaches_end("space group " + word.repeat(5))
  expect not reaches_end("space group " + word.repeat(6))
}

test "a blank line stops a cue" {
  expect not reaches_end("space group" + each("\n\n", " \n \t\n ", " is\n\n\nthen "))
  expect reaches_end("space group" + each("\n-----\n", "\nis\n", "\n\u{c}\n"))
}

test "a full stop ends a sentence only between a letter and a space, and not in No." {
  space = each(" ", "\t", "\n")
  for word in ["", " unknown", " é", " e\u{301}", " Torino", " Nos"] {
    expect not reaches_end("space group{word}.{space}")
  }

  for word in ["......", " ", " 14", " 3\u{304}", " No", " (nO", " (a)"] {
    expect reaches_end("space group{word}.{space}")
  }

  expect reaches_end("space group is.")
}

test "a user's cue may have its own full stop, and any spaces" {
  expect reaches_end("S.G. ", ["s.g."]) and reaches_end("SG:", ["SG:"])
  expect reaches_end("Refined\n  in ", [" refined \t in "])
  expect not reaches_end("Refined\n\nin ", ["refined  in"])
}
