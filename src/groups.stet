// Sums up mentions by their group. Both tables have a row for each group.
import ./catalog { Meaning }
import ./search { Mention }
import ./settings { Group }

pub data Row { group: Group, meanings: List<Meaning>, count: Int }

// The row counts its group's mentions, and has each of their meanings once, and no other.
spec fn Row.sums_up(self, mentions: [Mention]) -> Bool {
  @count > 0
    and @count == mentions.count(mention => mention.meaning.group == @group)
    and (every mention in mentions {
      if mention.meaning.group == @group { @meanings.has(mention.meaning) }
    })
    and (every meaning in @meanings {
      meaning.group == @group and any mention in mentions { mention.meaning == meaning }
    })
    and every j in 0..@meanings.size {
      every i in 0..j { @meanings[i] != @meanings[j] }
    }
}

// There's one row for each group that's mentioned, in order of number, and no other.
spec fn is_tally(rows: [Row], mentions: [Mention]) -> Bool {
  (every row in rows { row.sums_up(mentions) })
    and (every mention in mentions {
      any row in rows { row.group == mention.meaning.group }
    })
    and every i in 1..rows.size { rows[i - 1].group < rows[i].group }
}

pub fn tally(mentions: [Mention]) -> List<Row> {
  claim is_tally(result, mentions)

  var rows = Map<Group, Row>()
  for done, mention in mentions {
    invariant every group, row in rows { row.group == group and row.sums_up(mentions[..done]) }
    invariant every i in 0..done { rows.has(mentions[i].meaning.group) }

    group = mention.meaning.group
    edit row = rows.get_or_insert(group, Row { group, meanings: [], count: 0 })
    row.meanings.push_unique(mention.meaning)
    row.count += 1
  }

  rows.values().sorted_by(row => row.group)
}

pub fn Row.settings_cell(self) -> Text {
  claim any in_order: List<Meaning> {
    is_permutation(in_order, @meanings)
      and result.bytes == in_order.map(meaning => meaning.shown_setting()).join(" ")
  }

  in_order = @meanings.sorted_by(meaning => (meaning.setting, meaning.is_assumed))
  in_order.map(meaning => meaning.setting_label()).join(" ")
}
