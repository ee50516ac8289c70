# carry

When a draft of a standard is reorganized, its reviewers' comments still cite the old clause numbers. carry is a command that renumbers them for the editor. It compares the two drafts word by word, works out which clauses moved, split, merged or vanished, and sends each comment where its words went. It also warns where words like "shall" and "may" changed. If two places are equally good, it asks you to choose.

## An example
The folder example/ has two short drafts and six comments on the first. From the top of the project, build the command. Then give it the old draft, the new draft, the comments and a new folder for the results:

    $ stet build -o tmp/carry
    $ tmp/carry example/draft-1.txt example/draft-2.txt example/comments.csv --out tmp/first < /dev/null
    6 comments: 4 relocated, 2 orphaned
    2 warnings about words like shall and may
    1 comment is orphaned until you choose.
    Fill in choices.csv in tmp/first, and pass it to another run with --choices.

This run exits with 1, because a question is still open. Without `< /dev/null`, carry would ask it at the terminal.

Four comments have new numbers, and one of those has a note that asks for a second look. The other two are *orphaned*, which means that they have no place in the new draft:

    $ cat tmp/first/relocated.csv
    id,reviewer,clause,quote,comment,old_clause,carry_note
    DE-1,Weber,4.1,,Give the byte order.,2.1,
    DE-2,Weber,4.2,discard any frame,"Silently, or with an error?",2.3,
    JP-1,Sato,2.1,shall replace its session key,Hourly is too often for a coin cell.,4,the quoted words changed; a word like shall or may changed: see warnings.txt
    JP-2,Sato,3.1,audit log,How long is it kept?,4,
    $ cat tmp/first/orphaned.csv
    id,reviewer,clause,quote,comment,carry_note
    US-1,Ortiz,3,thirty seconds,Gateways need longer.,"awaiting a choice of 2.2, 3.2"
    US-2,Ortiz,5,,Four digits are too few.,the clause's words weren't found in the new draft

The warnings show one requirement that was weakened, and one that was removed:

    $ cat tmp/first/warnings.txt
    Changed: shall -> may (old 4, new 2.1)
      old: Each sensor shall replace its session key once every hour
      new: Each sensor may replace its session key once every hour

    Removed: may (old 5)
      old: A four-digit code printed on the case may be used to pair older equipment

The question is about US-1. Its clause now appears twice, in 2.2 for sensors and in 3.2 for gateways. The comment is about gateways, so put 3.2 in the `choice` column, and run carry again with that file:

    $ cat tmp/first/choices.csv
    id,old_clause,candidates,choice
    US-1,3,"2.2, 3.2",
    $ printf 'id,old_clause,candidates,choice\nUS-1,3,"2.2, 3.2",3.2\n' > tmp/answers.csv
    $ tmp/carry example/draft-1.txt example/draft-2.txt example/comments.csv --choices tmp/answers.csv --out tmp/second
    6 comments: 5 relocated, 1 orphaned
    2 warnings about words like shall and may
    $ grep US-1 tmp/second/relocated.csv
    US-1,Ortiz,3.2,thirty seconds,Gateways need longer.,3,

This run exits with 0. US-2 stays orphaned, since its clause was deleted.

## How far you can trust it
These things are proved:
- Every comment comes out exactly once, relocated or orphaned, and only its clause number is changed.
- The fast comparison gives exactly the scores that a plain, slow one does.
- If several clauses tie for the largest share of the words that a comment quotes, the comment waits for your choice.
- Each word like "shall" that was recognized in the old draft is either matched with a word of the new draft, or reported.

These things are only tested:
- That the drafts and the citations are read as their authors meant.
- That each sentence is matched with the right one in the new draft. So it isn't proved that a comment ends up in the right clause, or that every changed requirement gets a warning.
- That the results are saved whole or not at all.

Some drafts are misread with nothing said, so look at [Limits](#limits) before you rely on a run. [What's checked](#whats-checked) says where each proof stops.

## Input
A **draft** is UTF-8 text or Markdown. Each clause starts at a *heading*, which is a line that begins with its number, as in `4.2 Keys`, `## 4.2 Keys`, `Annex B` or `B.1`. After the annexes with one letter can come those with two, as in `Annex ZA` and `ZA.1`, and appendices with Roman numerals up to XX, as in `Appendix II` and `II.1`. A draft is refused if an annex and an appendix have the same name, or if its numbers don't rise. So indent any line that only looks like a heading, such as one in a table of contents.

If a clause's number skips others, as 2.4 does after 2, carry says so on standard error, with the file and the line. Each comment that it relocates there gets a note. A draft's first clause and a whole annex or appendix never count, and the exit code doesn't change.

A *label* that starts an item of a list, such as `a)`, `(ii)` or `1.`, counts as a bullet and not as a word. So relabeling a list changes nothing but the `wording` column of clauses.csv.

A line that starts with `|` is a row of a table. Each sentence in a cell or in brackets is followed by itself, as in a paragraph. A row's "Required" or "Optional" is its *status*. If that changes, there's one warning that shows the row. A sentence that moves to a row with another status gets one too.

The **comments** are a CSV file with the columns `id` and `clause`, and any others. With a `quote` column, a comment follows the words that it quotes. Otherwise it follows the largest part of its clause.

## Results
`--out` names a folder that doesn't exist yet, inside one that does. carry exits with 0 when it's finished, 1 if choices remain, 2 for bad input, and 3 if it couldn't save.

| File | Contents |
|-|-|
| relocated.csv | The renumbered comments, with their old numbers and any reason to look again |
| orphaned.csv | All of the other comments, with the reason |
| choices.csv | The questions, with their candidates and your choices |
| clauses.csv | Old and new clause numbers, what happened to each clause, and how alike the two are |
| warnings.txt | The changes to *keywords*, which are words like shall, may and not, and then the changes of [standing](#standing) |

A sentence gets a warning if its keywords were changed, removed or added. So does an item that joins or leaves a list under a *lead-in* with keywords, such as "The sensor shall:". If a word moves from a "shall" sentence to a "may" one, both are shown. src/keywords.stet lists the keywords.

In a spreadsheet, import every column as text. Otherwise it turns clause 4.10 into 4.1, and runs a comment that starts with `=` as a formula.

You can carry relocated.csv on to a third draft. Its `old_clause` and `carry_note` then keep what the first run wrote, and the second run adds `old_clause_2` and `carry_note_2`.

## Choosing
carry asks you when destinations are equally good. It also asks, even with one candidate, when old clauses had the same words and fewer copies remain, unless their subclauses settle it. Symbols aren't words, so that includes clauses that differ only in +5 and -5. A clause that was edited to agree with another is offered both, since their words no longer tell them apart.

Answer with a candidate, or with `orphan`. At the terminal, Enter skips one question, and Ctrl-D skips the rest and saves your answers so far. A comment whose question is open is orphaned for now. To answer later, pass `--choices` a file with the columns `id` and `choice`, such as the choices.csv that you filled in.

## Lists of clauses
The clause column can list several clauses, as in `4.2, 5.1` or `Clauses 4, 5.1, and Annex B`. Separate them by a comma and a space, a semicolon, "and" or ", and". The list may begin with "Clauses", "Subclauses" or "Sections", and a clause that's listed twice counts once. If any item isn't a clause of the old draft, the comment is orphaned. That covers `4.2, Table 1`, a range such as `4.2-4.5`, and `4,2`, which may be a mistyped 4.2.

Each clause is followed as if the comment cited it alone, with the same quote. The comment gets the new numbers in the order cited, without repeats, and `old_clause` keeps what was written. Each note begins with its clause, as in "old 4: placed by its subclauses; old 5.1: was binding, now optional".

If a clause vanished, the comment goes to the others, and a note says why that one has no number. If all of them vanished, it's orphaned.

Each clause that needs a choice is a question of its own, and the comment is orphaned until they're all answered. The answer `orphan` gives up just that clause. If a comment has several questions, each answer needs its clause in an `old_clause` column, as choices.csv has it.

## Sections
A *section* is a clause with its subclauses at any depth. 4.2a isn't under 4.2.

If a subclause matches a quote better than the cited clause does, and with more than half of a perfect score, the comment follows the quote from there, and notes "the quote is in old 1.2".

A comment with no quote, or one that isn't found, is on the whole section. Where it moves by itself is the clause's *home*. A parent follows its own words to a section that holds at least half of its direct subclauses' homes. If those words vanished, or are just a repeated title such as "General", it can go to the smallest section that holds more than half, with the note "placed by its subclauses". If that doesn't settle it, you choose. The note "doesn't include old 1.2" names a direct subclause that vanished or has its home elsewhere. NOTES.md has the finer points.

## Standing
A clause is *informative* if that word is in its title or the title of a clause above it. Failing that, it's *optional* by the same rule, and otherwise it's *binding*. Only those two words set a standing. A title is the first sentence, even if that's "(informative)" on the line under "Annex B".

Each row of clauses.csv whose clauses differ in standing gets a warning with both titles, unless it's one side of a tie in which another keeps the standing. A relocated comment notes "was binding, now informative".

## Limits
The most harmful come first.

**Headings can be lost with nothing said.** Their comments are then orphaned or go to the wrong clause, and their changes can go unreported. So check that clauses.csv lists the clauses that you expect.
- A date such as `8 January 2027` on the title page becomes clause 8, and hides headings that are written `1.`, `2.`, `3.`. Indent it.
- A line that starts with `#12`, as in a wrapped "#12 AWG", becomes clause 12, and hides every top-level heading that has no `#`. Indent that too.
- Underlined top-level headings are ignored if deeper ones use `###`.
- These join the clause before: `Annex 1`, `Appendix A.1`, `Annex A informative`, `Annex A-Test`, `4 eSIM test`, and `4.2 Keys` on the line right under `4 Security`.
- These can be read as clauses: a page number, a paragraph that starts `2.4 GHz` or `RS.232`, and `# 2 retries` between `~~~` fences. That's only noticed if the numbers then skip or fall.

**Comments can cross over.** If two clauses with the same title trade "shall" and "may", and so each becomes a copy of the other, they're taken to have traded places. Their comments cross over, with no note and no warning. If the rest of each clause tells them apart, trading sentences that differ in a word or two is read as two edits, and the comments stay.

**Answers can be lost or stale.**
- Ctrl-C at a question loses all of your answers. So does an `--out` whose parent folder is missing, which is only noticed after the last question.
- An answer is accepted if its number is still a candidate, even if an edit has given that number to the copy that you turned down. Don't reuse answers once a draft has changed.

**A requirement can change with no warning** in these cases:
- Only case, symbols or markup change. That covers "MUST" to "must", "<" to ">", text that's struck out with `~~` or hidden in `<!-- -->`, and an X that moves from a table's Mandatory column to its Optional one.
- It's reworded but keeps its keywords, as when "TLS 1.3" becomes "TLS 1.0", or two verbs trade places around "shall" and "may".
- Its strength is set by words that aren't keywords, such as "has to".
- It moves under a parent with other keywords, apart from "informative" and "optional" in a title. So "Recommended features" is binding, and "Non-optional features" is optional.
- It moves under a title whose "(informative)" comes after a colon, or after a wrap before a capital, since the title ends there.
- One of several copies loses its standing while another keeps it, since that's a tie.
- A number such as "(30)" changes at the start of a wrapped line, where it counts as a label.
- A word moves to a sentence with other keywords, but either clause has that word more than once, or nothing else of the old clause went to the new one.
- Two sentences of one clause trade places, such as "It is required." and "It is optional.", and their lead-ins have the same keywords. Such a trade is only noticed in two places:
  - After names, as in "Logging: required". The *value* after the colon may be indented on the next line, but among several such sentences it has to be just keywords.
  - In rows, if the two are statuses or differ only in their keywords. But a status that's just keywords isn't watched after the first sentence of the last cell. Other sentences are free to move between rows, unless a row's first cell has under four words and no digit, and ends up with none of its own.
- Its lead-in is cut short, since only the part after the last stop, colon or semicolon counts. Brackets and the abbreviations in src/breaks.stet don't cut it, but "shall support those in Abb. 3:" and "shall support these; see Table 1:" are both cut.
- Its list isn't recognized. Lines with no bullets or labels need a colon before them. `1. Open` under a line with no punctuation is taken for the end of a wrapped sentence, unless its paragraph has another such item. So is a lead-in right under an item with no punctuation, unless the item is indented under a colon.

**A comment can be misplaced, or miss a note.**
- One word of a two-word quote is enough to find it, so `N/A` in the quote column follows the word "a". Leave the cell empty instead.
- A quote that spans two subclauses follows the longer part, with no note about the rest.
- If a lead-in changes from "shall" to "may", there's a warning, but a comment that quotes one of its items gets no note.
- `Annex A, 2` is a list of Annex A and clause 2, and never means A.2. A comment that cites `Annex 1.2`, `4.2 a)` or `4.2 Keys` is orphaned. Leading zeros are dropped, so 1.02 comes out as 1.2.
- A sentence that ends in "U.S." runs on into the next, and the two are followed as one. So are a row of only short cells, and a sentence with a short aside such as "(Keys expire.)". A table whose rows don't start with `|` is read as a paragraph.
- A label in the middle of a sentence, as in "TLS or (b) SSH", is a word like any other. So is one of another form, such as `[a]` or `aa)`.
- A clause that's edited to agree with another goes to any new clause that's much like it, with no question. If its title is repeated and all of its sentences have under four words, it can vanish. So does a clause that's rewritten from scratch.
- A parent that's just a title follows that, even to an unrelated clause, if none of its subclauses has a home. If it's placed by just one subclause, it goes to that very clause, and not to its new parent.

**Some warnings are surplus or wrong.**
- Changing just "Logging: required" to "Logging: optional" gets three warnings.
- If an item is in both a "shall" list and a "may" list and leaves one, it's reported as changed, and as removed from the other.
- If edited rows have the same requirement and one changes it, a second warning may name the wrong row. Renumbering rows such as R1 and R2 gives warnings if their statuses differ.

## Speed
Two drafts of 5,000 clauses and 500,000 words each, with 900 comments, take about 75 ms and 45 MB on four cores. Four times as much text takes about 0.4 s and 120 MB. To time it:

    bench/make_load.py tmp/load
    time tmp/carry tmp/load/old.txt tmp/load/new.txt tmp/load/comments.csv --out tmp/timed

Drafts with little in common are slower, and so are these:

| Input | Takes about |
|-|-|
| 1,000 copies of one clause | 1 s and 300 MB, or 12 s if they were different clauses that came to agree |
| 4,000 copies of one clause | 20 s |
| A single table of 4,000 rows | 3 s, or 20 s if every sentence was rewritten |
| 900 comments that quote just "shall", on a section of thousands of clauses | 3 s and 1 GB. Inexact quotes are slow there too |
| An inexact quote of 17,000 words | 1 GB, and a much longer one can run out of memory |
| 900 lists of 100 clauses, with 27,000 answers | 8 s |

## How it works
1. Text is compared by its Smith-Waterman score: 2 for an equal word, and -1 for one that's replaced, inserted or deleted. src/diagonals.stet computes the table's diagonals in 32 SIMD lanes.
2. A table is only filled where its score could matter. src/sieve.stet gives an upper bound on a passage's score in every new clause. The bounds are never too low, so the results are those of filling every table.
3. src/edits.stet cuts edited rows and brackets into their sentences. src/rounds.stet then searches for each sentence, with the surest evidence first, and src/matching.stet gives each stretch of the new draft to its best match.
4. src/placement.stet counts where each comment's words went, and src/verdict.stet decides whether that's clear enough. src/quotes.stet looks for quotes in subclauses, and src/homes.stet places whole sections.
5. src/keyword_warnings.stet and src/standing_warnings.stet find the warnings.

A rule's tests are beside the module that has the rule, and src/citations.tests has those for lists of clauses. src/model/ has the plain versions that the fast code is tested against. To run all of the checks, use `stet prove --thorough` and then `stet test --thorough --scripts`.

## What's checked
The claims compare the fast code with the plain table that src/scoring.stet defines. Longer proofs are in src/proofs/. They cover calls that return, so they don't rule out a panic.

Two gaps are shared by the rules below:
- **Reading is only tested.** That covers finding a draft's clauses, sentences and sections, the sheet's separator and columns, and which clause a citation or an answer names. So it isn't proved that a comment starts from the clause that its reviewer meant, or that a valid citation is accepted.
- **Choosing the links is only tested.** A *link* says that a passage, which is an old sentence or phrase, went to some place in the new draft. The proofs take the links as given, so it isn't proved that a comment ends up in the right clause.

[Limits](#limits) has cases in which each of those goes wrong.

**Proved, and where each proof stops:**
- **Comments.** Each row of the sheet that isn't blank comes out exactly once, relocated or orphaned, with its cells unchanged. The one exception is a relocated comment's clause, which becomes the numbers that were decided on, with the old one kept beside it. The two files' headers, spelling out a clause number and saving the files are only tested.
- **Lists.** Each clause of a list is placed just as it would be alone, and none is if any item is unknown. The comment gets the new number of each clause that has one, once, and no others. It's relocated exactly when some clause has one and none awaits a choice. A citation of one clause is never read as a list. The rules below hold for each clause of a list, which has its own question. Splitting a list into items, the order of the numbers and matching an answer to its clause are only tested.
- **Annexes.** A number that's cited after the word "Annex" or "Appendix" is never read as one of the main text. In a list, that holds for each item. Recognizing those two words is only tested.
- **Scores.** The SIMD table gives the plain score, and so do the shortcuts for an exact copy. Which words an alignment pairs, and which of several equal stretches it takes, are only tested.
- **Skipped tables.** Skipping a table, or a part of one, never loses a match that reaches the score that was asked for. So the search for a sentence finds its best clause and every one that ties with it, if they reach 60% of a perfect score. A new sentence that differs only in its keywords counts as a point short of an exact copy, but finding those is only tested. So are picking the sentences to search for, the searches for one that has under four words or is in several old clauses, and the search for leftover phrases.
- **Ties.** This covers a comment whose quote is found in one clause, and one on a clause with no subclauses.
  - It moves by itself exactly when one clause got more of its words than any other, at each place that its quote appears. But it never does if its clause is one of several copies of which fewer remain.
  - It's only given up if its clause is unknown or empty, or none of its words went anywhere.
  - Otherwise it gets one question, which offers every clause that got the most words, and any such remaining copy. Only the editor's answer settles that, and only with `orphan` or a clause that was offered.
  - Finding the quote's place in its clause, counting the copies and offering another clause's copy of lost words are only tested.
- **Quotes in subclauses.** A comment is taken to cite just the subclauses that match its quote best, if they beat the cited clause and half of a perfect score. Unless they all fare alike, the editor is asked, and is offered every destination.
- **Sections.** A comment on a whole section never moves by itself to one that holds under half of its direct subclauses' homes. If there are any such homes, it isn't given up, and it doesn't move by itself if its own words lead to another section that holds half. Taking the smallest section, finding repeated titles, and the rest of what's offered are only tested.
- **Standing.** A passage gets a warning for each clause that it went to, unless one of those keeps its standing. A parent that has a home, and is just a title or lost all its own words, gets one if the home's standing differs. Its title needs no warning of its own if it went to that home too, or has under four words. No warning is about clauses with the same standing. Reading the standings, giving just one warning for a row and writing them out are only tested.
- **Keywords.** Each keyword of the old draft is paired with a new word by a link, or its sentence gets a warning. If the links are well formed, the same goes for the new draft's, and a change in any one side of a tie gets a warning. Joining the warnings about a row hides none of their words. It's only tested that they're well formed and pair equal words, and so are recognizing the keywords and writing the warnings out. A keyword may be paired with one in another requirement, and an item of a list may have none of its own, so it isn't proved that every changed requirement gets a warning.
- A clause's sentences cover all of its words. Only one function changes any file.

**Checked on every call:** each run of an alignment pairs at least one word, and so every link does. A passage's words and scores fit in the lanes that it's given.

**Only tested, besides those:**
- The clauses, words, links and warnings equal those of the plain version in src/model/, which fills every table. They're compared on generated input, and the links on the example too.
- Comments follow their words through generated reorganizations, including one at full size, and the order of the clauses never settles a tie.
- Homes, quotes in subclauses and standings equal those of a plain version, on generated sections. Sections are also tried at full size.
- A list gets the numbers and notes that its clauses get alone, in the order cited, on generated sections. Lists are also tried at full size.
- A sentence that's moved or deleted fares in a cell or in brackets as it does in a paragraph, and edited rows get one warning each if their statuses change. Tables are also tried at full size. The plain version finds the parts of rows and brackets, but doesn't choose which to cut or follow their statuses.
- Among sentences that are nearly alike, each keeps its own comments through a split, and each change of keywords is reported.
- A draft is read as the clauses that it was written with, whatever ends its lines, and just the numbers that skip are reported. Headings that can still be misread are under Limits.
- Clauses that are edited to agree with another are asked about, and those that are deleted vanish.
- A list gets the same warnings and placements with labels as with dashes, and a lead-in is read whole despite its abbreviations and brackets.
- An item that joins or leaves a "shall:" list gets a warning, and so does a name whose value, or a row whose status, changes from "required" to "optional". The plain version doesn't have these two.
- A word that moves from a "shall" sentence to a "may" one gets a warning, within the limits above.
- That main hands each of the proved steps the last one's result.
- The table of clause numbers, and the notes on relocated comments.
- The results are saved whole or not at all, despite a kill, a power cut or a failing disk.

Whether a reworded sentence is still the same one is a judgment, and NOTES.md has the thresholds.
