# Notes

## Rules that must always hold
1. Two paired plants are in flower together on at least one day, since pollen isn't stored.
2. Two paired plants are less related than the pair limit, and no plant is paired with itself.
3. No plant is in more crosses than it has flowers. Its made rows, failed rows and crosses still to
   be made never add up to more than its flowers either.
4. No cross is listed twice, even with mother and father reversed.
5. Every made or wanted cross is listed exactly once, even if that takes the list over the overall
   limit.
6. No cross still to be made is barred, or dated before `--today`.
7. `--min-days`, which is 1 if it's left out, rules out exactly the new crosses that have fewer days
   than that, from the printed From to the printed To with both included. A made or wanted cross is
   listed however few days it has, with no warning.
8. The list never has more crosses than were asked for, and says so when it has fewer or is over the
   overall limit. It has fewer only if no longer list keeps rules 1 to 7.
9. With up to six candidates, no list that keeps those rules ranks better than the printed one,
   leaving aside the last tie-break on least related pairs.
10. The old list and the new one are measured in the same way.
11. Two names are one plant exactly when README.md says so, wherever they are in either file. Two
    rows for one plant are always refused, and writing a mother's or father's name in another of its
    spellings never changes the answer for a file that's accepted.
12. No list is printed if an option was given twice.
13. No list is printed if the season's dates are 365 days or more apart. Those are every candidate's
    first and last flower, even if it has 0 flowers, and `--today`. 364 days is accepted.

## Other rules
These are the ones that neither SPEC.md nor README.md gives.

- In a cross that the program chooses, the plant with the later `first_flower` is the mother. If
  they start together, it's the one with the higher score, and then the one whose name is first.
- Rows of the list that are otherwise tied go by the printed mother and then the father: the higher
  score first, and then by name.
- The same plants and options give the same list, whatever the order of the plants file's rows.
- In a large season, a run whose overall limit is just out of reach takes no more than about twice
  as long as one whose limit can be met.
- A refusal of the record names one mistake. A row that can't be read comes first, then the first
  row that breaks a rule, then a plant with too few flowers, and last `--crosses`.
- In a name, every control character counts as the one symbol that it's printed as, and a half-width
  kana with its voicing mark is the voiced kana, so ﾍﾞ is ベ and isn't ヘ. Width is ignored only in
  names, and not in headings, numbers, dates, statuses or options.
- A plant that's its own ancestor is refused.
- A row with a score but no dates or flowers is an ancestor, and gets no warning.
- An unknown parent counts as unrelated to every other plant.
- A candidate with 0 flowers is never in the new list, but may be in the old one.
- Scores are rounded to six decimal places. Relatedness is rounded down to four for printing.
- The old module is a stand-in, python/oldcross.py, and README.md has to say so. It keeps the pair
  limit, and ignores dates and flowers. It stops at the first cross that would take a list of the
  wanted length to the overall limit.
