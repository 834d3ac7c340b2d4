# crosses

This program helps strawberry breeders choose a season's crosses. It reads a file of plants, and
prints a list of pairs that aims for the best fruit quality while limiting shared ancestry. It pairs
only plants that flower together and have flowers to spare. It also compares its list with the one
that the breeders' old Python module would make.

**The old module here is a stand-in, since the real one wasn't supplied.** Both relatedness and the
"Old list" column come from python/oldcross.py, and the output doesn't say so. To use the real
module, list it in requirements.txt and call it from src/old_module.py.

## Choosing a season's crosses
Build the program with `stet build`, which needs Python 3.11 or later and a C compiler. That writes
tmp/main and tmp/main.foreign, which have to stay together. Then give it a plants file, such as the
made-up examples/plants.csv:

    $ tmp/main examples/plants.csv --crosses 8 --overall-limit 0.3
    Crossing list
    #  Mother  Father  From        To          Quality  Relatedness
    1  G2-19   G2-06   2027-03-06  2027-03-19    6.535       0.1250
    2  G2-06   G1-07   2027-03-06  2027-03-20    6.650       0.1250
    3  G1-19   G2-04   2027-03-09  2027-03-15    6.225       0.1250
    4  G1-21   G2-19   2027-03-11  2027-03-19    5.835       0.0000
    5  G1-18   G1-16   2027-03-17  2027-03-23    5.635       0.0000
    6  G1-02   G2-06   2027-03-17  2027-03-20    6.365       0.1250
    7  G1-05   G2-06   2027-03-18  2027-03-20    6.465       0.1250
    8  G1-09   G1-07   2027-03-19  2027-03-20    6.245       0.0000

    Comparison                      Old list  New list
    Crosses                                7         8
    Expected quality                   6.460     6.244
    Overall relatedness               0.3596    0.2968
    Different parents                      8        11
    Most crosses of one plant              4         4
    Pairs never in flower together         2         0
    Plants short of flowers                0         0

From and To are the first and last days on which the cross can be made.

The old list often shows higher quality, because it counts crosses that can't be made, and because
it stops early, which leaves its own overall relatedness above the limit.

| Option | Default | Meaning |
|-|-|-|
| `--crosses` | 24 | The program aims for this many crosses in the whole season. |
| `--pair-limit` | 0.25 | Two paired plants are less related than this. The default rules out half siblings. |
| `--overall-limit` | 0.25 | The list's overall relatedness should be under this. |
| `--record` | none | This CSV file has the crosses that are made, failed, wanted or barred. |
| `--today` | none | No cross that's still to be made is dated before this day, written like 2027-03-16. |
| `--min-days` | 1 | The program chooses no cross with fewer days than this. It's a whole number, 1 or more. |

An option that's given more than once is refused, even with the same value.

*Relatedness* is 0.5 for full siblings, 0.25 for half siblings and 1 for a plant with itself, or more
with inbreeding. *Overall relatedness* is its mean between any two of the list's parents, counting a
plant once for each of its crosses. *Quality* is the mean of the parents' scores.

| Exit code | Meaning |
|-|-|
| 0 | The list is full, and is under both limits. |
| 1 | The list is printed with a warning, because it's short or isn't under the overall limit. |
| 2 | There's a mistake in a file or an option, so no list is printed. |
| 3 | The output was lost, or Python gave an impossible answer. |
| 101 | The Python process was lost, as it may be when memory runs out. No list is printed. |

A few dozen crosses from 1,000 candidates take a few seconds, and from 4,000 up to half a minute,
even if the overall limit can't be reached. A very large file needs much memory, such as about
2.7 GB for 4,000 candidates.

## The plants file
The file is UTF-8 CSV with these columns, in any order. Other columns are ignored.

    name,mother,father,score,first_flower,last_flower,flowers
    Founder-2,,,,,,
    Founder-4,,,,,,
    G1-01,Founder-2,Founder-4,5.23,2027-03-19,2027-04-03,2

Every parent needs its own row. Leave an unknown parent empty. An ancestor that isn't a candidate
leaves the last three columns empty. `flowers` is how many crosses a plant can take part in, as
mother or as father.

To catch a wrong year, the program takes every candidate's `first_flower` and `last_flower`, even if
it has 0 flowers, and `--today` if it's given. If the latest is 365 days or more after the earliest,
it prints no list and exits with 2, before it looks at the record. The message gives both dates,
each with its plant's name or `--today`. **A smaller slip in a date isn't caught.**

Names that differ only in width, case, invisible characters or the kind or number of spaces are one
plant, such as g1-01 and Ｇ１－０１, or ベニ and ﾍﾞﾆ. So are spellings that Unicode calls canonically
equivalent, such as the two forms of 塚, U+585A and U+FA10. A plant may have only one row, and is
printed as that row spells it. No other likeness makes two names one: G12 and G1², A1 and A①, ベニ
and べに, a Latin and a Cyrillic A, and a hyphen and the long-vowel mark ー all stay apart. So a plant
that has a row under two such spellings is taken for two, and may be crossed with itself.

## Replanning in mid-season
Leave the plants file and `--crosses` as they were, since both cover the whole season. Add
`--record`, `--today` or both. examples/record.csv says how the list above stood on March 16:

    mother,father,status
    G2-19,G2-06,made
    G2-06,G1-07,made
    G1-19,G2-04,failed
    G1-21,G2-19,failed
    G1-18,G1-16,wanted
    G1-05,G2-06,barred

The program keeps the made and wanted crosses, and chooses the rest:

    $ tmp/main examples/plants.csv --crosses 8 --overall-limit 0.3 --record examples/record.csv --today 2027-03-16
    Crossing list
    #  Mother  Father  From        To          Quality  Relatedness  Status
    1  G2-19   G2-06   2027-03-06  2027-03-19    6.535       0.1250  made
    2  G2-06   G1-07   2027-03-06  2027-03-20    6.650       0.1250  made
    3  G1-21   G1-07   2027-03-16  2027-03-20    5.950       0.0000  new
    4  G1-18   G1-16   2027-03-17  2027-03-23    5.635       0.0000  wanted
    5  G1-02   G2-06   2027-03-17  2027-03-20    6.365       0.1250  new
    6  G2-11   G2-06   2027-03-17  2027-03-20    6.275       0.1250  new
    7  G2-08   G2-19   2027-03-18  2027-03-19    6.230       0.1250  new
    8  G1-09   G1-05   2027-03-19  2027-03-28    6.060       0.0000  new

    Comparison                      Old list  New list
    Crosses                                7         8
    Expected quality                   6.460     6.213
    Overall relatedness               0.3596    0.2993
    Different parents                      8        11
    Most crosses of one plant              4         4
    Pairs never in flower together         2         0
    Plants short of flowers                0         0

| Status | Meaning | Flowers of each parent |
|-|-|-|
| `made` | It's done, and is in the list. If it fails later, change that row. | one for each row |
| `failed` | It didn't take. The pair may be chosen again. | one for each row |
| `wanted` | It must be in the list. | one, unless the pair is made |
| `barred` | The program mustn't choose this pair. | none |

A status may be in any letter case. Headings, other columns, blank rows and names are treated as in
the plants file. A pair may have several rows, either way round, and is still one cross. It's made
if any row says so, and otherwise wanted if any row says so. Its mother and father are as in its
first row with that status.

Made crosses come first, with all their shared days. The others show the days that are left. The
overall limit, the warnings and the "New list" column are about the whole list. The old list ignores
both options.

A record is refused, with exit code 2 and no list, if:
- it can't be read, lacks a column, or has an unknown status, a name that isn't a candidate's or a
  plant paired with itself;
- a made or wanted pair never flowers together or isn't under the pair limit;
- a wanted pair that isn't made is also barred, or its shared days have passed;
- it needs more flowers than a plant has, or has more made and wanted crosses than `--crosses`.

## Leaving out crosses with too few days
A cross with only a day or two is easy to miss. With `--min-days 4`, the first list above loses its
crosses of two and three days, and is filled from the other pairs:

    $ tmp/main examples/plants.csv --crosses 8 --overall-limit 0.3 --min-days 4
    Crossing list
    #  Mother  Father  From        To          Quality  Relatedness
    1  G2-19   G2-06   2027-03-06  2027-03-19    6.535       0.1250
    2  G2-06   G1-07   2027-03-06  2027-03-20    6.650       0.1250
    3  G2-04   G2-16   2027-03-08  2027-03-14    6.070       0.1875
    4  G1-19   G2-04   2027-03-09  2027-03-15    6.225       0.1250
    5  G1-16   G1-07   2027-03-12  2027-03-20    5.900       0.0000
    6  G1-02   G2-06   2027-03-17  2027-03-20    6.365       0.1250
    7  G1-05   G2-08   2027-03-18  2027-04-03    6.160       0.1250
    8  G1-09   G1-18   2027-03-19  2027-03-26    5.980       0.0000

    Comparison                      Old list  New list
    Crosses                                7         8
    Expected quality                   6.460     6.236
    Overall relatedness               0.3596    0.2963
    Different parents                      8        12
    Most crosses of one plant              4         3
    Pairs never in flower together         2         0
    Plants short of flowers                0         0

A cross's days run from its From to its To as they're printed, with both counted, so `--today` can
make them fewer. Exactly that many is enough, and more earns no preference. If the number is over 1
and the list is short, the warning names `--min-days`. The old list ignores the option.

**A made or wanted cross is listed however few days it has,** with no warning. To drop a wanted one,
take its row out of the record.

## Which list it chooses
It wants the most crosses first, up to `--crosses`. Next it wants to be under the overall limit, or
as near to it as it can. After that come the highest quality, the lowest overall relatedness, and
last the least related pairs. So it prints a full list that's over the overall limit, with a
warning, sooner than a shorter one that's under it.

With up to six candidates, counting any with 0 flowers, it tries every possible list. **With seven
or more, the list may not be the best one,** since the program improves it by exchanging parents and
pairs. If the warning then calls a list "the closest" to the overall limit, that's the closest that
was found, and there may be one under the limit.

## What's proved
The proofs start from the options and files as they were read, and from Python's relatedness
figures, rounded down to six decimal places. So a list that's less than a millionth over the overall
limit can count as under it. The proofs are about runs that finish, and don't rule out a crash.

- Paired plants are two different plants, flower together, and are under the pair limit.
- No plant is used more often than its flowers allow, counting its made and failed rows.
- No cross is listed twice, even with mother and father reversed, and there are no more crosses than
  were asked for.
- Every made or wanted cross is listed exactly once. A cross that's still to be made isn't barred or
  dated before `--today`, and `--min-days` rules out exactly the new crosses with too few days.
- With up to six candidates, no list that keeps those rules is better, apart from the last
  tie-break on least related pairs.
- The table has one row for each cross, with the right parents, days and status. The made crosses
  come first, and each group is in order of From.
- A printed list comes with a warning and exit code 1 exactly when it's short or isn't under the
  overall limit.
- The old list is asked for with the same number of crosses and the same limits. Each list's quality
  and overall relatedness are worked out as defined above.
- Dates are refused as too far apart exactly when they're 365 days or more apart. A record whose
  rows can be read is refused exactly when even a list of just its made and wanted crosses would
  break a rule above.

## What's only tested
- Reading the options and the files is only tested. That includes which names are one plant,
  refusing an option that's given twice, and which line, plant or date a refusal names.
- So are Python's relatedness figures and its old list. Every run does check that the figures are
  complete, symmetric and in range, and that the old list names only plants that exist.
- So are the page's layout and rounding, a row's quality and relatedness, which parent is the
  mother, the order of rows with the same From, and the comparison's columns and counts.
- With seven or more candidates, it's only tested that a list is short only when there's no room for
  more, and that no single exchange would improve it.
- The preference for least related pairs is only tested, as is the time that a tight limit takes.

To check all of this, run `stet prove --thorough` and `stet test --thorough --scripts`. The tests of
whole runs are in src/end_to_end/, by subject, and NOTES.md has the finer rules.
