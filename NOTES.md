# Notes

## Rules that must always hold
1. Two paired plants are in flower together on at least one day.
2. Two paired plants are less related than the limit, and no plant is paired with itself.
3. No plant is in more crosses than it has flowers. Its made rows, failed rows and crosses still to
   be made never add up to more than its flowers either.
4. No cross is listed twice, even with mother and father reversed.
5. The list never has more crosses than we asked for, and says so when it has fewer or is over the
   overall limit. It has fewer only if no longer list keeps rules 1 to 4 and 9 to 11.
6. The old list and the new one are measured in the same way.
7. Two rows whose names are one plant are always refused.
8. Changing the width of characters in a mother's or father's name never changes the answer for a
   file that's accepted.
9. Every made or wanted cross is listed exactly once, even if that takes the list over the overall
   limit.
10. No cross still to be made is barred, or dated before `--today`.
11. No cross that the program chooses has fewer days than `--min-days`, counting from its printed
    From to its printed To, with both included. A made or wanted cross is listed however few days it
    has, with no warning.
12. `--min-days` never rules out a pair that has that many days or more.
13. Leaving out `--min-days` is the same as `--min-days 1`, which rules out nothing.
14. No list is printed if an option was given twice.
15. No list is printed if the season's dates are 365 days or more apart. Those are every candidate's
    first and last flower, even if it has 0 flowers, and `--today`. 364 days is accepted.
16. With up to six candidates, no list that keeps the rules ranks better than the printed one,
    leaving aside the last tie-break on least related pairs. That holds with a record, `--today` and
    `--min-days` too. With more candidates, the search may miss the best list.

## Other rules
- There are two limits. The pair limit is on the two plants of a cross, and the overall limit is on
  all the list's parents together.
- A cross costs each parent one flower, the father as well as the mother.
- The number of crosses comes before the overall limit. If that many can't stay under it, the least
  related list that was found is printed, with the warning and exit code 1.
- The search wants the most crosses, then to be under the overall limit (or as near as it can),
  then the highest quality, then the lowest overall relatedness, and last the least related pairs.
- In a large season, a run whose overall limit is just out of reach takes no more than about twice
  as long as one whose limit can be met.
- Both limits are strict: a value equal to a limit is over it. But a list that's less than a
  millionth over the overall limit may count as under it.
- One shared day of flowering is enough unless `--min-days` asks for more, and both the first and
  last day count. More days than that earn no preference. Pollen isn't stored.
- `--min-days` may be any whole number from 1 up, however much longer than the season. When it's
  over 1, the warning about a short list names it, whether or not it was the cause.
- "Pairs never in flower together" counts only pairs with no shared day at all.
- In a cross that the program chooses, the plant that starts flowering later is the mother, or the
  higher-scoring one if they start together. `--today` doesn't change that.
- A made cross has the mother and father of its first made row, and a wanted one those of its first
  wanted row.
- Made crosses are listed first, and then the others. Each group is in order of the printed From.
  Ties go by the printed mother and then the father: the higher score first, and then by name.
- The same plants and options give the same list, whatever the order of the plants file's rows.
- The ranking, the overall limit, the warnings and the "New list" column are about the whole list,
  with its made and wanted crosses. Each counts once there, and a failed row doesn't count.
- The record's headings, other columns, blank rows and names are treated as in the plants file. So
  it needs its headings even if it has no rows.
- A refusal of the record names one mistake. A row that can't be read comes first, then the first
  row that breaks a rule, then a plant with too few flowers, and last `--crosses`.
- `--today` doesn't apply to a made cross, even one whose shared days are still to come.
- Names are the same plant if they differ only in case, width, invisible characters, surrounding
  spaces, or the kind or number of spaces between words. So are spellings that Unicode calls
  canonically equivalent, such as U+585A and U+FA10. Every control character counts as the one
  symbol that it's printed as. No other likeness makes two names one. That holds for a row's name,
  mother and father, whether it's a candidate or an ancestor.
- A character that Unicode gives as the full-width or half-width form of another counts as that
  other one. A half-width kana with its voicing mark is the voiced kana, so ﾍﾞ is ベ, and isn't ヘ.
  This is only for names, and not for headings, numbers, dates, statuses or options.
- A plant that's its own ancestor is refused.
- A row with a score but no dates or flowers is an ancestor, and gets no warning.
- An unknown parent counts as unrelated to every other plant.
- A candidate with 0 flowers is never in the new list, but may be in the old one.
- Scores are rounded to six decimal places. Relatedness is rounded down, to six places for choosing
  and four for printing.
- The old module is a stand-in, python/oldcross.py, and README.md has to say so. It keeps the pair
  limit, and ignores dates, flowers, the record and `--min-days`. It stops at the first cross that
  would take a list of the wanted length to the overall limit.
