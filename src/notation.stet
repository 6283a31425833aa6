// The ways in which people type a symbol. One spelling keeps to one style throughout.
import ./settings { Group, Symbol }

// How the 1 of the screw axis 2₁ is written.
type ScrewStyle =
  | plain
  | underscore
  | parentheses
  | subscript
  | tex
  | tex_math
  | tex_math_braces
  | html
  | cif

fn ScrewStyle.write(self, digit: u8) -> Text {
  typed = Char(digit)
  match self {
    :plain => "{typed}"
    :underscore => "_{typed}"
    :parentheses => "({typed})"
    :subscript => "{"₀₁₂₃₄₅₆₇₈₉".char_list()[digit - '0']}"
    :tex => "_\{{typed}}"
    :tex_math => "$_{typed}$"
    :tex_math_braces => "$_\{{typed}}$"
    :html => "<sub>{typed}</sub>"
    :cif => "~{typed}~"
  }
}

// What goes around the digit that has a bar over it.
table BarStyle       | before: Str | after: Str {
  hyphen             | "-"         | ""
  unicode_hyphen     | "\u{2010}"  | ""
  no_break_hyphen    | "\u{2011}"  | ""
  minus              | "\u{2212}"  | ""
  en_dash            | "\u{2013}"  | ""
  macron             | ""          | "\u{304}"
  macron_before      | "\u{af}"    | ""
  macron_after       | ""          | "\u{af}"
  overline           | ""          | "\u{305}"
  word               | ""          | "bar"
  hyphened_word      | ""          | "-bar"
  bracketed_word     | ""          | "(bar)"
  capitals           | ""          | "BAR"
  hyphened_capitals  | ""          | "-BAR"
  bracketed_capitals | ""          | "(BAR)"
  tex                | "\\bar\{"   | "}"
}

type Spacing = apart | together | first_apart

// Below group 75, setting off the first part would take the 21 of "P1 21 reflections" for P 1 2 1.
fn spacings(symbol: Symbol, group: Group) -> List<Spacing> {
  Spacing.all.filter(spacing => spacing != :first_apart or (group >= 75 and symbol.parts.size == 3))
}

fn Spacing.join(self, parts: [Text]) -> Text {
  match self {
    :apart => parts.join(" ")
    :together => parts.join("")
    :first_apart => "{parts[0]} {parts[1..].join("")}"
  }
}

fn with_screw(part: Str, style: ScrewStyle) -> Text {
  is_screw = part.size >= 2 and part[0].is_digit() and part[1].is_digit()
  if is_screw { "{part[..1]}{style.write(part[1])}{part[2..]}" } else { part }
}

fn with_bar(part: Str, style: BarStyle) -> Text {
  digit = part.strip_prefix("-") else return part
  "{style.before}{digit}{style.after}"
}

// Returns each different symbol that comes of rewriting all of a symbol's parts in one style.
fn restyled<Style>(
  symbols: [Symbol],
  styles: [Style],
  rewrite: fn(Str, Style) -> Text,
) -> List<Symbol> {
  symbols.flat_map(symbol => {
    var results = List<Symbol>()
    for style in styles {
      results.push_unique(Symbol {
        ..symbol,
        parts: symbol.parts.map(part => rewrite(part, style)),
      })
    }

    results
  })
}

// Returns the symbol, and the ways it was written in the past.
fn with_old_forms(symbol: Symbol, group: Group) -> List<Symbol> {
  var forms: List<Symbol> = [symbol]

  // Until 1983, cubic symbols had no bar over the 3, as in Fm3m.
  if settings.is_cubic(group) {
    forms = restyled(forms, ["-3", "3"], (part, three) => part.replace("-3", three))
  }

  // Line printers had only capitals. But two alone, as in PM or CC, are seldom a space group.
  if symbol.compact().size > 2 {
    forms = restyled(forms, [false, true], (part, is_upper) => {
      if is_upper { part.upper_ascii() } else { part }
    })
  }

  forms
}

// Returns every spelling of a symbol of this group. Some may be listed twice.
pub fn spellings(symbol: Symbol, group: Group) -> List<Text> {
  var forms = with_old_forms(symbol, group)

  // Slashes are spaced first, so that the one in </sub> is left alone.
  forms = restyled(forms, ["/", " / ", "/ ", " /"], (part, slash) => part.replace("/", slash))
  forms = restyled(forms, ScrewStyle.all, (part, style) => with_screw(part, style))
  forms = restyled(forms, BarStyle.all, (part, style) => with_bar(part, style))
  forms.flat_map(form => spacings(form, group).flat_map(spacing => {
    parts = spacing.join(form.parts)
    ["{form.lattice} {parts}", "{form.lattice}{parts}"]
  }))
}
