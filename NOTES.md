# Notes

## Open questions
1. **Where is the old Python module?** It didn't come with the spec, so python/oldcross.py is a
   stand-in, written from the spec's one sentence about it. Until the real one takes its place, the
   comparison is with that stand-in.
2. **Is the old "diversity limit" the same as the "relatedness limit"?** They're taken to be two.
   The pair limit is on the two plants of a cross. The overall limit is on all the list's parents
   together, since only that stops the same champions from being crossed again and again.
3. **Does giving pollen use up a flower?** It's taken to, so a cross costs each parent one flower.
   That never asks too much of a plant, but may use a good father less than it could be used.
4. **What if the crosses that were asked for can't stay under the overall limit?** The number of
   crosses comes first. The least related list that was found is printed, with a warning.
5. **Are names that only look alike the same plant?** They're taken to be two, such as G1 and its
   full-width form Ｇ１, or names with a Latin and a Cyrillic A. So a plant that has a row under each
   spelling can be used twice over, or crossed with itself. The alternative is to refuse the second
   row, which would also refuse two real plants that are named that way.
6. **Should a row with a score, but no dates or flowers, get a warning?** It's taken to be an
   ancestor, so a candidate whose last three columns were forgotten is left out without a word. A
   warning would also come for every ancestor that has kept its score.

## Rules that must always hold
1. Two paired plants are in flower together on at least one day.
2. Two paired plants are less related than the limit, and no plant is paired with itself.
3. No plant is in more crosses than it has flowers.
4. No cross is listed twice, even with mother and father reversed.
5. The list never has more crosses than we asked for, and says so when it has fewer or is over the
   overall limit. It has fewer only if no longer list keeps rules 1 to 4.
6. The old list and the new one are measured in the same way.

## Other rules
- The search wants the most crosses, then to be under the overall limit (or as near as it can),
  then the highest quality, then the lowest overall relatedness, and last the least related pairs.
- The search may miss the best list, but with six candidates and up to five crosses that's a bug,
  unless all that it misses is the least related pairs.
- Both limits are strict: a value equal to a limit is over it.
- One shared day of flowering is enough, and both the first and last day count. Pollen isn't stored.
- The plant that starts flowering later is the mother, or the higher-scoring one if they start
  together.
- The list is in order of the first day on which each cross can be made.
- The same plants and options give the same list, whatever the order of the rows.
- Names are the same plant if they differ only in case, invisible characters, surrounding spaces, or
  the kind or number of spaces between words. Every control character counts as the one symbol that
  it's printed as. Two rows for one plant are refused, and so is a plant that's its own ancestor.
- An unknown parent counts as unrelated to every other plant.
- A candidate with 0 flowers is never in the new list, but may be in the old one.
- Scores are rounded to six decimal places. Relatedness is rounded down, to six places for choosing
  and four for printing.
- The stand-in for the old module keeps the pair limit, and ignores dates and flowers. It stops at
  the first cross that would take a list of the wanted length to the overall limit.
