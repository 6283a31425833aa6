import csv
import ./catalog

fn table_for(report: [u8]) -> Text {
  lines("r", report, Finder.of(catalog.built_in().meanings), Wording.of([], []))
}

test "a sample has a row for each group, by number, with each setting and line once" {
  report = "Sample: a\nspace group Pnma; space group P21/n; space group P21/c\n"
    + "Sample: b\nSample: a\nspace group\nP21/n, but not P21/a"
  expect table_for(report)
    == "r,a,14,P21/c,81 82,2 6,several\nr,a,62,Pnma,292,2,several\nr,b,,,,,none\n"
}

test "the text before the first heading comes first only if it states a symbol" {
  rest = "\nSample: a\nSample:\nspace group P1"
  expect table_for("P1" + rest) == "r,a,,,,,none\nr,,1,P1,1,4,\n"
  expect table_for("space group P1" + rest) == "r,,1,P1,1,1 4,\nr,a,,,,,none\n"
}

test "a sample's name can't break the table or run as a formula" {
  rows = csv.rows(table_for("Sample: =1+1\nSample: a,\"b\"\nSample: @x\nspace group P1"), ',')
  expect rows.map(row => row[1]) == ["'=1+1", "a,\"b\"", "'@x"]
}

test "a row has the warnings of all its symbols, in order, and of no others" {
  report = "space groups P 21\n21 21, P212121/x; space group P212121 #18, P1\nP212121 #1"
  expect table_for(report)
    == "r,,1,P1,1,2,several\nr,,19,P212121,115,1 2,number short wrapped several\n"
}
