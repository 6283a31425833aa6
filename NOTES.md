# Notes

## Open questions
- **What is a setting number?** SPEC.md doesn't say. It's the setting's position, from 1 to 530, in
  the list in International Tables Vol. B, which spglib calls the Hall number.
- **What if the longest spelling runs into a letter or a digit?** The longest one that does end at
  a word boundary wins. That's right for `P 21 3rd run`, which is P 21. But it also finds P21 in
  the typo `P21/x`, since a slash is a boundary.

## Rules that must always hold
1. Removing the tags from a copy gives back the report, byte for byte, whatever was in it.
2. Tags never overlap.
3. No letter or digit touches a tagged span on either side.
4. No symbol is missed, and when several spellings start at the same place, the longest wins.
5. A tag names the group and the setting that the symbol stands for.
6. The table lists just the groups that are tagged in each copy.
7. A run never overwrites one of its inputs, or one report's copy with another's.
