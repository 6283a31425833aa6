// These lists were written apart from settings.txt, so that a slip in one shows against the other.
const standard_names = """
  P1 P-1 P2 P21 C2 Pm Pc Cm Cc P2/m P21/m C2/m P2/c P21/c C2/c P222 P2221 P21212 P212121 C2221
  C222 F222 I222 I212121 Pmm2 Pmc21 Pcc2 Pma2 Pca21 Pnc2 Pmn21 Pba2 Pna21 Pnn2 Cmm2 Cmc21 Ccc2
  Amm2 Aem2 Ama2 Aea2 Fmm2 Fdd2 Imm2 Iba2 Ima2 Pmmm Pnnn Pccm Pban Pmma Pnna Pmna Pcca Pbam Pccn
  Pbcm Pnnm Pmmn Pbcn Pbca Pnma Cmcm Cmce Cmmm Cccm Cmme Ccce Fmmm Fddd Immm Ibam Ibca Imma
  P4 P41 P42 P43 I4 I41 P-4 I-4 P4/m P42/m P4/n P42/n I4/m I41/a P422 P4212 P4122 P41212 P4222
  P42212 P4322 P43212 I422 I4122 P4mm P4bm P42cm P42nm P4cc P4nc P42mc P42bc I4mm I4cm I41md I41cd
  P-42m P-42c P-421m P-421c P-4m2 P-4c2 P-4b2 P-4n2 I-4m2 I-4c2 I-42m I-42d P4/mmm P4/mcc P4/nbm
  P4/nnc P4/mbm P4/mnc P4/nmm P4/ncc P42/mmc P42/mcm P42/nbc P42/nnm P42/mbc P42/mnm P42/nmc
  P42/ncm I4/mmm I4/mcm I41/amd I41/acd P3 P31 P32 R3 P-3 R-3 P312 P321 P3112 P3121 P3212 P3221
  R32 P3m1 P31m P3c1 P31c R3m R3c P-31m P-31c P-3m1 P-3c1 R-3m R-3c P6 P61 P65 P62 P64 P63 P-6
  P6/m P63/m P622 P6122 P6522 P6222 P6422 P6322 P6mm P6cc P63cm P63mc P-6m2 P-6c2 P-62m P-62c
  P6/mmm P6/mcc P63/mcm P63/mmc P23 F23 I23 P213 I213 Pm-3 Pn-3 Fm-3 Fd-3 Im-3 Pa-3 Ia-3 P432
  P4232 F432 F4132 I432 P4332 P4132 I4132 P-43m F-43m I-43m P-43n F-43c I-43d Pm-3m Pn-3n Pm-3n
  Pn-3m Fm-3m Fm-3c Fd-3m Fd-3c Im-3m Ia-3d
  """

const first_settings = """
  1 2 3 6 9 18 21 30 39 57 60 63 72 81 90 108 109 112 115 116 119 122 123 124 125 128 134 137 143
  149 155 161 164 170 173 176 182 185 191 197 203 209 212 215 218 221 227 228 230 233 239 245 251
  257 263 266 269 275 278 284 290 292 298 304 310 313 316 322 334 335 337 338 341 343 349 350 351
  352 353 354 355 356 357 358 359 361 363 364 366 367 368 369 370 371 372 373 374 375 376 377 378
  379 380 381 382 383 384 385 386 387 388 389 390 391 392 393 394 395 396 397 398 399 400 401 402
  404 406 407 408 410 412 413 414 416 418 419 420 422 424 425 426 428 430 431 432 433 435 436 438
  439 440 441 442 443 444 446 447 448 449 450 452 454 455 456 457 458 460 462 463 464 465 466 467
  468 469 470 471 472 473 474 475 476 477 478 479 480 481 482 483 484 485 486 487 488 489 490 491
  492 493 494 495 497 498 500 501 502 503 504 505 506 507 508 509 510 511 512 513 514 515 516 517
  518 520 521 523 524 525 527 529 530
  """

test "the settings are numbered from 1 to 530, in order of group" {
  expect all.size == 530
  for index, setting in all { expect setting.number == index + 1 }
  expect all.map(setting => setting.group).is_sorted()
}

test "each group has its standard name" {
  names = standard_names.words().list()
  expect names.size == 230
  for index, name in names { expect group_name(index + 1) == name }
}

test "each group starts at its Hall number" {
  numbers = first_settings.words().list()
  expect numbers.size == 230
  for index, number in numbers {
    expect all.first_where(setting => setting.group == index + 1)?.number == number.to_int()
  }
}

// Two perpendicular planes make an axis where they meet. It's a screw axis if just one of them
// glides along it.
test "a primitive orthorhombic symbol's axes follow from its planes" {
  for setting in all.filter(each_setting => 47 <= each_setting.group <= 62) {
    full = setting.full_symbols[0]
    planes = full.shortened(setting.group).parts
    for index, direction in ["a", "b", "c"] {
      others = [planes[(index + 1) % 3], planes[(index + 2) % 3]]
      is_screw = others.count(plane => plane == direction or plane == "n") == 1
      expect full.parts[index].starts_with("21/") == is_screw
    }
  }
}

// In the order "cab", the old c axis becomes a, the old a becomes b, and the old b becomes c.
fn Symbol.with_axes(self, order: Str) -> Symbol {
  var renamed = ""
  for byte in @spaced().bytes {
    renamed.push_char(match order.bytes.find(byte.lower_ascii()) {
      some(axis) => Char(if byte is 'A'..='Z' { "ABC"[axis] } else { "abc"[axis] })
      none => Char(byte)
    })
  }

  symbol = parse_symbol(renamed)
  Symbol { ..symbol, parts: order.bytes.map(axis => symbol.parts[axis - 'a']) }
}

// A monoclinic group's three cell choices take C to A to I, and a c glide to n to a.
fn Symbol.in_cell(self, cell: Int) -> Symbol {
  parse_symbol(@spaced().replace("C", ["C", "A", "I"][cell]).replace("c", ["c", "n", "a"][cell]))
}

fn settings_of(group: Group) -> List<Setting> { all.filter(setting => setting.group == group) }

test "a monoclinic group's settings follow from its standard one" {
  for group in 3..=15 {
    standard = settings_of(group)[0].full_symbols[0]
    var expected = List<List<Symbol>>()
    for unique_axis in ["abc", "cab", "bca"] {
      for direction in ["abc", "cba"] {
        for cell in 0..3 {
          expected.push_unique([standard.in_cell(cell).with_axes(direction).with_axes(unique_axis)])
        }
      }
    }

    expect settings_of(group).map(setting => setting.full_symbols) == expected
  }
}

test "an orthorhombic group's settings follow from its standard one" {
  for group in 16..=74 {
    listed = settings_of(group).filter(setting => setting.choice != "2")
    var expected = List<List<Symbol>>()
    for order in ["abc", "bac", "cab", "cba", "bca", "acb"] {
      expected.push_unique(listed[0].full_symbols.map(symbol => symbol.with_axes(order)))
    }

    expect listed.map(setting => setting.full_symbols) == expected
  }
}

const groups_with_two_origins = [
  48, 50, 59, 68, 70, 85, 86, 88, 125, 126, 129, 130, 133, 134, 137, 138, 141, 142, 201, 203, 222,
  224, 227, 228,
]

test "a symbol with two origins or two sets of axes is listed for each, in order" {
  for listed in all.chunks_by(setting => setting.full_symbols[0].spaced()) {
    expected: List<Str> = if groups_with_two_origins.has(listed[0].group) {
      ["1", "2"]
    } else if listed[0].full_symbols[0].lattice == "R" {
      ["H", "R"]
    } else {
      ["-"]
    }

    expect listed.map(setting => setting.choice else "-") == expected
    expect listed.all(setting => setting.full_symbols == listed[0].full_symbols)
  }
}

// The axes that a full symbol has and its short symbol leaves out.
table implied_axes(group: Int) -> Str {
  63 or 64               => "2 2 21"
  65..=72                => "2 2 2"
  73 or 74               => "21 21 21"
  127..=130 or 135..=138 => "21 2"
  123..=142 or 191..=194 => "2 2"
  162..=167 or 200..=204 => "2"
  205 or 206             => "21"
  223 or 224             => "42 2"
  227 or 228 or 230      => "41 2"
  221..=229              => "4 2"
  else                   => ""
}

test "each full symbol from group 63 on has the axes that its planes imply" {
  for group in 63..=230 {
    full = settings_of(group)[0].full_symbols[0]
    dropped = full.parts.filter(part => not full.shortened(group).parts.has(part))
    expect dropped.map(part => "{part.cut('/').0}").join(" ") == implied_axes(group)
  }
}
