# carry

Carries reviewers' comments from one draft of a standard to the next. It aligns every old clause with every new one, word by word, and works out which clauses moved, split, merged or vanished.

    stet build -o tmp/carry
    tmp/carry example/draft-1.txt example/draft-2.txt example/comments.csv --out tmp/first

## Input
A **draft** is UTF-8 text or Markdown. Each clause starts on a line that begins with its number, as in `4.2 Keys`, `## 4.2 Keys`, `Annex B` or `B.1`. The numbers have to rise, so indent any line that only looks like a heading, such as one in a table of contents.

The **comments** are a CSV file with the columns `id` and `clause`, and any others. With a `quote` column, a comment follows the words that it quotes. Otherwise it follows the largest part of its clause.

## Results
`--out` names a folder that doesn't exist yet.

| File | Contents |
|-|-|
| relocated.csv | The renumbered comments, with their old numbers and any reason to look again |
| orphaned.csv | All of the other comments, with the reason |
| choices.csv | The comments whose destination you have to choose, and your choices |
| clauses.csv | Old and new clause numbers, what happened, and the alignment's score |
| warnings.txt | Sentences in which words like shall, may and not were changed, removed or added |

In a spreadsheet, import every column as text. Otherwise it turns clause 4.10 into 4.1, and runs a comment that starts with `=` as a formula.

## Choosing
When destinations are equally good, carry asks you at the terminal. If you skip a question, or there's no terminal, that comment is orphaned for now. Put a candidate or `orphan` in the `choice` column of choices.csv, or in a file like this one, and run it again:

    printf 'id,choice\nUS-1,3.2\n' > tmp/answers.csv
    tmp/carry example/draft-1.txt example/draft-2.txt example/comments.csv --choices tmp/answers.csv --out tmp/second

It exits with 0 when it's finished, 1 if choices remain, 2 for bad input, and 3 if it couldn't save.

## How it works
1. Each pair of clauses gets a Smith-Waterman score: 2 for an equal word, and -1 for one that's replaced, inserted or deleted. src/diagonals.stet computes the table's diagonals in 16 SIMD lanes.
2. Those scores rule out most places for each sentence. src/tracking.stet aligns the sentence with the rest, and src/matching.stet gives each stretch of the new draft to its best match.
3. src/placement.stet counts where each comment's words went, and src/verdict.stet decides whether that's clear enough.

Two drafts of 3,000 clauses and 300,000 words each, with 900 comments, take about 3 seconds and 100 MB on four cores. Both grow with the product of the drafts' sizes.

## What's checked
**Proved:**
- Each comment that was read gets exactly one row, relocated or orphaned, with every cell unchanged but a relocated comment's clause. Reading and writing the CSV are only tested.
- Given the counts of where a comment's words went, the verdict is sure exactly when one clause has more of them than any other, at each place that the quote appears. Otherwise every leading clause is a candidate. The counting, and acting on the verdict, are only tested.
- Only a clause that was offered can be chosen.

**Only tested:**
- The SIMD scores equal a plain version's, on generated input. Scores beyond 16 bits are checked against known answers.
- Comments follow their words through generated reorganizations, including one at full size, and the order of the clauses never settles a tie.
- A changed keyword gets a warning.
- The results are saved whole or not at all, despite a kill, a power cut or a failing disk.

Whether a reworded sentence is still the same one is a judgment, and NOTES.md has the thresholds. A clause that was rewritten from scratch counts as vanished.
