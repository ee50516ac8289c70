# Notes

## Open questions
None.

## Rules that must always hold
1. Every comment comes out exactly once, either relocated or orphaned.
2. Nothing that a reviewer wrote is changed, apart from the clause number.
3. The fast alignment gives exactly the score that the plain one does, and a table is only skipped if its score couldn't change a result.
4. When destinations are equally good, or the words of a section can't say which clause survived or where a comment belongs, the editor chooses. The program never does.
5. A comment goes where its words went, and not to a clause that only resembles them, whether they're in a paragraph, in brackets or in any cell of a table. For a whole section, those include its subclauses' words.
6. A changed "shall", "may" or the like never passes without a warning, within the limits that README.md gives.
7. A run never overwrites a file, and never leaves half of its results.
8. A comment on a whole section never moves by itself to one that holds under half of its direct subclauses' homes.
9. Text never loses its standing without a warning, unless it's in a tie and another side keeps it.
10. A list only gets new numbers that its clauses could get if each were cited alone.
11. A comment that cites one clause is untouched by the rules for lists.
12. Relabeling a list's items never moves a comment, and never adds or hides a warning. This only covers labels that start an item. One in the middle of a sentence is a word.
13. A citation of an annex or an appendix is never taken for a clause of the main text.

## Other rules
Drafts:
- Text before the first clause is ignored.
- A section is a clause with its subclauses at any depth. 4.2a isn't under 4.2. If there's no 4.1, then 4.1.1 is a direct subclause of 4. A clause's own words don't include its subclauses', and its title is its first sentence.
- A draft in which an annex and an appendix have the same name is refused.
- A line ends at a line feed, a carriage return, or the two together.
- A line that starts with a number isn't a heading if it continues a sentence, unless that's the very next clause number. Nor is one with an undotted number before a lower-case word, or in a draft with numbered `#` headings, an undotted number with no `#`.
- Nor is a line between fences of backticks, or a step of a list that runs `1.`, `2.`, `3.` in a draft whose headings have no such stops.
- A `#` heading's number may be emphasized or escaped, and an annex's letter may end at a dash.
- "Annex" and "Appendix" mean the same, except that an appendix with a numeral can follow any annex. Otherwise names of one letter come first, and then those of two letters and the numerals, in either order. A name such as I, V or II counts as whichever fits.
- On a line that continues a sentence, an annex with a later single letter or the next numeral is a heading. Any other that's in order is too, unless a full stop or a lower-case word follows it.
- A number also skips if its parent or an earlier letter is missing, as with 5.1, A.1, 4.2b or 4.3a after 4.2. Subclauses may start at 0 or 1.
- A title, a part after a colon or a semicolon, and a line with a bullet or a label such as `b)` each count as a sentence.
- A sentence doesn't end inside round or square brackets that open within it and close in the same paragraph or item, unless it's cut (see Compounds). Nor does it end at the stop of an abbreviation that src/breaks.stet lists, or of letters with stops between them. Those that could end a sentence, such as "No." and "sec.", only count before a word with a digit.
- A line that starts with a bar is a row of a table, and unless it's cut, a sentence can only end in its last cell. Lines that are indented under a colon end their sentence before a line with a colon that's indented less. If that starts in lower case, it takes a stop.
- A label is a letter, a Roman numeral or up to three digits, written as `b)`, `(b)` or `b.` at the start of a line. The first two also count in a line, after a colon, a semicolon or the end of a sentence. An RFC's bullet `o` is one too.
- On a line that continues a sentence, `2.` before a capital is only a label if another line of the paragraph starts alike. A `2)` that closes a bracket needs an earlier label like it.
- Alignment ignores case, punctuation, symbols and labels, and needs a language with spaces between its words. The `wording` column of clauses.csv ignores only spacing.

Following words:
- Clause numbers and the order of the clauses are never evidence of where words went.
- A clause that survives word for word goes to its exact copies, unless there are fewer than before.
- If a passage ties between more copies than there are passages at any one of them, those are spare. A sentence that found no place, or whose own copies became fewer, is then looked for among them. The best matches go first, until no copy is spare. A third of a perfect score is only enough there if another sentence of its clause reached 60%.
- A sentence is recognized anywhere with 60% of a perfect score and most of its rarer words, or beside the rest of its clause with a third. A leftover phrase of six words or more is followed separately.
- A sentence that only has other keywords, such as "may" for "shall", counts as one point short of an exact copy. The score in clauses.csv is still the plain one.
- The rest of a clause counts in a destination's favor, so repeated wording is only a tie if its surroundings are equally good too. It outweighs two replaced words, unless another sentence of the clause fits those words as well.
- A sentence of under four words only links clauses that are otherwise related, or whose title it is in both drafts and nowhere else. If it's the whole of its clause it can match anywhere, unless that has subclauses, and then it only matches titles.
- Sentences that several old clauses have only link two clauses if they make up half of the shorter one.
- In clauses.csv, `moved` means that the number changed, and `ambiguous` marks one side of a tie. A choice applies to its comment, and doesn't change the table.
- A parent that has a home, and is just a title or lost all its own words, gets one row, to that home. The row counts like any other, so the home isn't `added`, and is `merged` if another clause went there too. Wording and score compare the two clauses' own text.

Compounds:
- A compound is a row of a table, or a sentence whose brackets hold sentences. Its parts are the sentences of each cell, or those in the brackets and the words before and after them. A short cell is one sentence of under four words.
- A value is a part with nothing but keywords, or a cell of one sentence that has a keyword among its first four words and no others than "not" and one such as "required" or "optional", which src/values.stet lists. A compound's name is its first part that isn't a value.
- A compound is cut into its parts, which are then followed as sentences, unless both drafts have it equally often, apart from the keywords in its values. One of over 200 words is always cut. A row of only short cells stays whole, unless another with its name is cut.
- A cut compound is still read whole as a title, a lead-in or the name before a colon.
- It becomes the new one with which it shares the most parts, counting first those that are in no other of its clause. They have to share a name, or a third of the shorter one's words. Its values go there too, and one that's just keywords is never followed away from the rest of its row.
- A short or repeated part that's lost is looked for where its whole compound scores best, if that's 60% of a perfect score.
- A compound whose values change gets one warning, which shows it whole, and comments on any part that stayed get the note. So does one that's all removed or added, or whose short name parts from its sentences for others of another strength. For a name with a digit, only the values count there.
- A sentence that moves to other values gets a warning. If just one side has any and its row came or went, only the values get one. That's "Removed" even if the row's sentences joined another with the same value.
- A warning about a change to one sentence of a row shows it after the row's first cells that have no keywords. One that's removed or added is shown without them.

Warnings:
- The keywords are listed in src/verbal_forms.stet, and include "requires", "normative" and negations such as "isn't" and "neither".
- A title or a sentence is shown without its label or its last stop, but with both brackets of each pair that it has. Brackets around several sentences are left out.
- A keyword still counts with digits right after it, or after its stop or closing quote, since those may be a footnote's number.
- A sentence that moves under a lead-in with other keywords, as from a "shall:" list to a "may:" list, gets a warning. So does a name whose value has other keywords than before, as in "Logging: required". The value is the sentence after the colon, even if it's indented by itself on a later line. In a list, it's the one sentence with nothing but keywords, if there's just one. A comment that quotes the name or the value gets the note.
- An item that's added or removed gets a warning if its lead-in has a keyword.
- A word gets a warning if it leaves a surviving sentence for another with other keywords. It has to occur once in the old clause and once in the new, and those have to share a row of clauses.csv. There's one warning for each pair of an old and a new sentence, and comments on the old one get the note. The keywords of a lead-in or a value count, and "shall ... shall" is the same as "shall".
- A list's lead-in is the sentence or title just before it, however that ends. A list with no bullets or labels needs a colon. The list lasts as long as its lines are indented or have bullets or labels such as `b)`. An item of a nested list has the outer lists' lead-ins too. A parent clause is never a lead-in.

Standing:
- A clause is informative if that word is in its title or the title of a clause above it, else optional likewise, else binding. Like any keyword, the word may have a footnote's number.
- Each row of clauses.csv whose clauses differ in standing gets one warning, which shows both titles. These come after the other warnings, and the summary counts them.
- If four words or more of a parent's bare title go elsewhere than its home and lose their standing, they get a warning, though they have no row.
- A tie gets none if one of its sides keeps the standing. Each tied passage is judged by its own sides, and not by where the rest of its clause went.
- A relocated comment whose old and new clauses differ in standing notes "was binding, now informative", even if the editor chose.

Comments:
- A sheet's separator is the comma, semicolon, tab or bar that gives it an `id` column.
- A sheet with an empty or repeated id is refused. Rows with only blank cells aren't comments.
- A comment is orphaned unless it cites one clause of the old draft, or a list of nothing but those.
- If a subclause, at any depth, matches a quote better than the cited clause does, and with more than half of a perfect score, the comment counts as citing the best match. If several match equally and would fare differently, the editor is offered every destination. Once relocated, it notes "the quote is in old 1.2" for each match that leads there.
- Otherwise a quote needs half of a perfect score in its clause. If it has less, the comment is on the whole section, with a note. So is one whose quote is just a label.
- The editor is also asked if a quote appears twice in its clause and the two fare differently, or if a comment's sentences survive only as another clause's.
- If several old clauses have the same words and fewer exact copies remain, even none, each of their comments is offered those copies and wherever else most of its words went, unless its subclauses settle it. It's only given up if there's nothing to offer. clauses.csv can still call the clauses merged.

Lists of clauses:
- A list has at least two items, so "Clauses 4" is orphaned, and so is a list with an empty item, such as "4;" or "4; and 5". Any white space counts as a space, and "and" and the opening word may be in any case.
- A clause that's listed twice counts once, however it's spelled. If that leaves one clause, the comment fares as if it cited just that, and its notes don't begin with the clause.
- Each clause is followed as if it were cited alone, with the same quote. The new numbers and the notes come in the order cited, and no number is repeated. Every note begins with its clause's plain number, as in "old A: ".
- A clause that would be orphaned alone gives no number, and its reason becomes its note. The comment is only orphaned for good if that goes for all of its clauses.
- Each clause that needs a choice gets a question of its own, and the comment is orphaned until all are answered. The answer `orphan` gives up just that clause.
- An orphaned list gives the reason for each clause that has no new number, and no other notes.
- An answer for a list names its clause in `old_clause`, which may be blank or missing if the comment has just one question. An answer that doesn't single out a question is refused. For other comments that column is ignored.

Homes:
- A clause's home is where a comment on its whole section moves by itself. For a parent, the homes of its direct subclauses are counted. A parent never settles a tie for its subclauses, and a choice never makes a home.
  1. Of the clauses that its own words lead to or would offer, those whose sections hold at least half of those homes are kept. One is the home, even if fewer copies remain. The editor chooses among several.
  2. If none is kept, the smallest new section that holds more than half is the home, provided that the parent's own words vanished, or are just a title that's repeated in either draft. The note is "placed by its subclauses".
  3. Otherwise the editor is offered all that step 1 began with, and that section, or if there's none, each of those homes.
- With no homes to count, a parent follows its own words, and is offered any candidates of its direct subclauses before being orphaned.
- A clause with no words counts as vanished there, but one whose sentences survive as another clause's doesn't. A title is repeated if it's the title of two clauses of one draft.
- A relocated comment on a whole section notes "doesn't include old 1.2" for each direct subclause that vanished or has its home outside. If a bare title is placed by its subclauses, there's no note about where the title's words went.
