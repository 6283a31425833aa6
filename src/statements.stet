// Picks out the symbols that a report states as a sample's group, from all that it mentions.
import ./cues { Cue }
import ./headings { Heading }
import ./search { Mention }

// A stated symbol, and the line that it starts on.
pub data Statement { mention: Mention, line: Int }

// The mentions and the headings are those of this plain text.
pub fn find(
  text: [u8],
  mentions: [Mention],
  all_headings: [Heading],
  all_cues: [Cue],
) -> List<Statement> {
  var statements = List<Statement>(), previous_start = 0
  var line = 1, counted_to = 0
  for mention in mentions {
    sample_start = headings.over(all_headings, mention.start)?.start else 0
    if cues.reach(all_cues, text, max(previous_start, sample_start), mention.start) {
      line += text[counted_to..mention.start].count(byte => byte == '\n')
      counted_to = mention.start
      statements.push(Statement { mention, line })
    }

    previous_start = mention.start
  }

  statements
}
