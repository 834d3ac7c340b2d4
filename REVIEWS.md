# Reviews

## 2027-01-09, at 3af0aa7

### Bugs
**1. With six candidates, it can miss the best list, with no warning.** Run this with `--crosses 4`:

    name,mother,father,score,first_flower,last_flower,flowers
    A,,,5.3,2027-03-01,2027-03-07,1
    B,,,5.0,2027-03-01,2027-03-05,1
    C,,,8.3,2027-03-07,2027-03-16,1
    D,,,5.5,2027-03-09,2027-03-18,2
    E,,,5.5,2027-03-17,2027-03-24,2
    F,,,5.5,2027-03-12,2027-03-22,2

- The right answer is A×C, D×E, D×F and E×F, with expected quality 5.825. It keeps every rule, and
  its overall relatedness of 0.2187 is under the limit. The program prints it, with exit code 0, if
  a record has A×C as wanted. NOTES.md says that missing the best list with six candidates and up to
  five crosses is a bug.
- The program printed A×B, D×C, E×D and E×F, with expected quality 5.763, and exited with 0.
- It missed in 43 of 3,000 seasons of this shape, where C scored 8.0 to 9.5 and the others 5.0 to
  5.6. It missed in 1 of about 9,300 six-plant seasons that were drawn freely.

**2. Minor: a large season takes nearly two minutes if the overall limit is just out of reach.**
Make 4,000 candidates with this, in test/, and run them with `--crosses 60 --overall-limit 0.05`:

    python3 -Bc 'import nursery; print(nursery.plants_csv(1, 30, 4, 2000, 4000), end="")'

- README.md says that a few dozen crosses from 4,000 candidates take about half a minute. The same
  file took 15 s with `--overall-limit 0.06`, and 41 s with `--crosses 48 --overall-limit 0.04`.
- It took 105 to 118 s in three runs, and then gave its list and the warning about the limit.

### For the owner to decide
README.md or NOTES.md names each of these. Each was tried, and none gives a warning.
- **The "Old list" column comes from a stand-in,** and not from your module. The output doesn't say
  so, so someone who sees only a printout would take it for the real comparison.
- **A wanted cross ignores `--min-days`.** One with a single day left is listed under
  `--min-days 5`. This is the open question in NOTES.md.
- **A plant with a score, but no dates or flowers, is taken for an ancestor.** So the best plant
  drops out of both lists if those three cells haven't been filled in yet.
- **Names that only look alike are two plants.** With a row for G1-01 and one for G1ー01, which has
  the long-vowel mark, the two were crossed, at a relatedness of 0.
- **An unknown parent counts as unrelated.** Siblings whose parents are left empty can be crossed,
  and their relatedness is printed as 0.0000.

### What was tried
- 14,000 drawn seasons of six candidates, and 2,000 of nine, against a separate search of every
  list with exact relatedness. They had inbreeding, ties, a leap day, records, `--today`,
  `--min-days` and overall limits at the very edge. A third had records that were rightly refused.
  Refusals, pairs, dates, row figures and exit codes all matched, apart from bug 1.
- The example season under a few hundred sets of options. No run's list beat another's quality by
  over 0.002 within that other's limit, or showed a warning about the overall limit to be wrong.
- Files with a byte order mark, other line ends or encodings, stray quotes, repeated rows or a
  missing end; odd names, numbers, dates and options; links, pipes and a full disk. Nothing
  panicked. Two kinds of damage leave valid CSV, and so pass unnoticed: a file cut inside its last
  number, and a lone `"` in the notes of two rows, which makes one cell of all between them.
- 100 to 4,000 candidates, with many flowers, tied scores, 80 generations and `--crosses 9999`.
  Apart from bug 2, none took a minute.

## 2027-01-09, a second review, at 6178046
The code is as it was at the review above, so its two bugs are still open.

### Bugs
**3. Minor: two forms of a kanji are taken for one name.** 塚 has a variant, U+FA10, which has a
code of its own in Windows' Shift JIS too. Make this file, and run it with
`--crosses 1 --overall-limit 1`:

    python3 -c 'print("""name,mother,father,score,first_flower,last_flower,flowers
    \u585a1,,,5,2027-03-01,2027-03-10,1
    \ufa101,,,6,2027-03-01,2027-03-10,1""")'

- The right answer is one cross of the two plants, and exit code 0. The names don't differ in width,
  case, spaces or invisible characters, and README.md, NOTES.md and the owner's ticket about widths
  all say "No other likeness makes two names one."
- The program said "line 3: there's already a row for …", and exited with 2. If only the first has
  a row, a mother spelled the second way is taken for it, with no warning.
- The owner may prefer this. If so, it's the rule that needs another sentence.

### For the owner to decide
Each of these was tried, and none gives a warning.
- **If `--record` is given twice, the first file is ignored.** Add a second record, with only the row
  `G1-18,G1-16,wanted`, to the end of README.md's replanning command. The barred G1-05×G2-06 and both
  made crosses are then listed as new, and it exits with 0. A repeated `--today` acts the same way.
- **A `failed` row that's added below a `made` one doesn't undo it.** With `G2-19,G2-06,made` and
  then `G2-19,G2-06,failed`, the cross is still listed as made, so nothing takes its place. README.md
  says to change the first row, but someone who keeps the record as a diary would end a cross short.
- **A wrong year goes unnoticed.** With `--today 2026-03-16`, README.md's replanning chooses two new
  crosses whose days ended before March 16. A plant whose dates were left at 2026 just drops out of
  the new list.
- **A looser overall limit can give a worse list.** README.md says that the list may not be the best.
  Just above the lowest limit that could be reached, 13 of 200 seasons lost over 0.01 in quality to
  another run's list that was also under that limit. The worst was
  `nursery.plants_csv(136, 30, 3, 125, 250)` with `--crosses 8 --min-days 10`. It gives 6.958 with
  `--overall-limit 0.1216`, though the list that 0.1215 gives is under 0.1216 too, and has 7.054.
- **A very large file needs a large computer.** 10,000 candidates took two minutes and about 14 GB.
  300 candidates with nearly 20,000 ancestors took a minute. If the Python process is killed, as it
  may be when memory runs out, the program panics with exit code 101, which README.md doesn't list.

### What was tried
- 1,500 drawn seasons of 10 to 40 plants, with short flowering, few flowers, selfed parents and
  negative scores. The old list's column matched a separate model of its rule, and the new list's
  matched exact arithmetic. A separate weighted matching found no longer list, and a better one in
  only 6 seasons, by 0.014 at most.
- 100 seasons, each replanned 12 times as its record grew. No list broke a rule. Shuffling the
  plants, or handing a list back as wanted, changed no cross or figure.
- About 3,500 related seasons of six plants against every possible list, with the overall limit just
  above some list's figure. All matched. Nor did any run of the 200 seasons above show another's
  warning about the overall limit to be wrong.
- Scores from 1e-7 to 9e12, one score far below the rest, 3,000 generations of selfing, loops in the
  family tree, 200,000 unused ancestors, 4,000 siblings with three partners, and 50,000 barred rows.
- Options in any order, empty or repeated; Japanese paths; an empty environment; a missing
  main.foreign; the program's output as its input; and stopping it while Python was at work.
