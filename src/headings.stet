// Finds the headings that share out a report among its samples.
import ./prose { has_phrase_at }
import ./whitespace { blanks }

pub const built_in_label = "Sample:"

// `start` is where its line starts.
pub data Heading { start: Size, name: Text }

pub spec fn are_in_order(headings: [Heading]) -> Bool {
  every j in 0..headings.size {
    every i in 0..j { headings[i].start < headings[j].start }
  }
}

// A sample runs from its heading to the next, and the one before the first has an empty name.
pub spec fn is_in_sample(headings: [Heading], at: Int, name: Str) -> Bool {
  (name == "" and every heading in headings { at < heading.start }) or any i in 0..headings.size {
    headings[i].name == name
      and headings[i].start <= at
      and (i + 1 == headings.size or at < headings[i + 1].start)
  }
}

fn without_indent(line: Str) -> Str {
  var at = 0
  while at < line.size {
    if line[at] is ' ' | '\t' | 0x0c {
      at += 1
    } else if line[at..].starts_with("\u{feff}") {
      at += 3
    } else {
      break
    }
  }

  line[at..]
}

fn name_in(after_label: Str) -> Str {
  rest = after_label[after_label.skip(0, blanks)..]
  end = ["\t", "  ", ", "].filter_map(ending => rest.find_bytes(ending)).min() else rest.size
  rest[..end].trim_chars(" ")
}

// Returns none if the line isn't a heading.
fn name_on(line: Str, labels: [Str]) -> Str? {
  from line

  rest = without_indent(line)
  var longest = 0
  for label in labels {
    if label.size > longest and has_phrase_at(rest, 0, label) { longest = label.size }
  }

  if longest == 0 { none } else { name_in(rest[longest..]) }
}

// The text is plain text, and the labels are normalized.
pub fn find(text: Str, labels: [Text]) -> List<Heading> {
  claim are_in_order(result)

  unindented = labels.map(label => without_indent(label))
  var headings = List<Heading>(), start = 0
  while start < text.size {
    line = text[start..].cut('\n').0
    if name_on(line, unindented) is some(name) { headings.push(Heading { start, name }) }
    start += line.size + 1
  }

  headings
}

// Returns the heading of the sample that has the byte at `at`, or none before the first heading.
pub fn over(headings: [Heading], at: Int) -> read Heading? {
  proved require are_in_order(headings)
  claim every name: Text {
    is_in_sample(headings, at, name) == (name == (result?.name else ""))
  }

  claim if result is some(heading) { headings.has(heading) and heading.start <= at }
  claim every heading in headings {
    if heading.start <= at { result is some(last) and heading.start <= last.start }
  }

  headings.get(headings.partition_point(heading => heading.start <= at) - 1)
}
