# Notes

## Open questions
None.

## Rules that must always hold
1. Every comment comes out exactly once, either relocated or orphaned, and nothing that its reviewer wrote is changed but the clause number.
2. The fast alignment gives exactly the score that the plain one does, and a table is only skipped if its score couldn't change a result.
3. When destinations are equally good, or the words of a section can't say which clause survived or where a comment belongs, the editor chooses. The program never does.
4. A comment goes where its words went, and not to a clause that only resembles them, whether they're in a paragraph, in brackets or in any cell of a table. A whole section's words include its subclauses', so a comment on it never moves by itself to one that holds under half of its direct subclauses' homes.
5. A changed "shall", "may" or the like never passes without a warning, within the limits that README.md gives.
6. Text never loses its standing without a warning, unless it's in a tie and another side keeps it.
7. A run never overwrites a file, and never leaves half of its results.
8. A list only gets new numbers that its clauses could get if each were cited alone.
9. Changing the labels that start a list's items never moves a comment, and never adds or hides a warning.
10. A citation of an annex or an appendix is never taken for a clause of the main text.

## Other rules
These are the ones that SPEC.md and README.md don't give.

Headings:
- A line ends at a line feed, a carriage return, or the two together. Text before the first clause is ignored.
- A line that starts with a number isn't a heading if it continues a sentence, unless that's the very next clause number. Nor is one with an undotted number before a lower-case word, or in a draft with numbered `#` headings, an undotted number with no `#`.
- Nor is a line between fences of backticks, or a step of a list that runs `1.`, `2.`, `3.` in a draft whose headings have no such stops.
- A `#` heading's number may be emphasized or escaped, and an annex's letter may end at a dash.
- "Annex" and "Appendix" mean the same, except that an appendix with a numeral can follow any annex. Names of two letters and the numerals can come in either order. A name such as I, V or II counts as whichever fits.
- On a line that continues a sentence, an annex with a later single letter or the next numeral is a heading. Any other that's in order is too, unless a full stop or a lower-case word follows it.
- A number also skips if its parent or an earlier letter is missing, as with 5.1, A.1, 4.2b or 4.3a after 4.2. Subclauses may start at 0 or 1.
- If there's no 4.1, then 4.1.1 is a direct subclause of 4. A clause's own words don't include its subclauses'.

Sentences and words:
- A title, a part after a colon or a semicolon, and a line with a bullet or a label each count as a sentence.
- A sentence doesn't end inside round or square brackets that open within it and close in the same paragraph or item, unless it's cut (see Compounds). Nor does it end at the stop of a listed abbreviation, or of letters with stops between them. Those that could end a sentence, such as "No." and "sec.", only count before a word with a digit.
- Unless a row is cut, a sentence can only end in its last cell. Lines that are indented under a colon end their sentence before a line with a colon that's indented less. If that starts in lower case, it takes a stop.
- A label is a letter, a Roman numeral or up to three digits, written as `b)`, `(b)` or `b.` at the start of a line. The first two also count in a line, after a colon, a semicolon or the end of a sentence. An RFC's bullet `o` is one too.
- On a line that continues a sentence, `2.` before a capital is only a label if another line of the paragraph starts alike. A `2)` that closes a bracket needs an earlier label like it.
- Alignment ignores case, punctuation and symbols, and needs a language with spaces between its words.

Following words:
- Clause numbers and the order of the clauses are never evidence of where words went.
- A clause that survives word for word goes to its exact copies, unless there are fewer than before.
- A sentence is recognized anywhere with 60% of a perfect score and most of its rarer words, or beside the rest of its clause with a third. A leftover phrase of six words or more is followed separately.
- If a passage ties between more copies than there are passages at any one of them, those are spare. A sentence that found no place, or whose own copies became fewer, is then looked for among them. The best matches go first, until no copy is spare. A third of a perfect score is only enough there if another sentence of its clause reached 60%.
- The rest of a clause counts in a destination's favor, so repeated wording is only a tie if its surroundings are equally good too. It outweighs two replaced words, unless another sentence of the clause fits those words as well.
- A sentence of under four words only links clauses that are otherwise related, or whose title it is in both drafts and nowhere else. If it's the whole of its clause it can match anywhere, unless that has subclauses, and then it only matches titles.
- Sentences that several old clauses have only link two clauses if they make up half of the shorter one.

The table of clauses:
- `moved` means that the number changed, and `ambiguous` marks one side of a tie. A choice applies to its comment, and doesn't change the table. Copies of which fewer remain can be `merged`, though the editor is asked about them.
- The `wording` column ignores only spacing. It and the plain score compare the two clauses' own text.
- A parent that has a home, and is just a title or lost all its own words, gets one row, to that home. The row counts like any other, so the home isn't `added`, and is `merged` if another clause went there too.

Compounds:
- A compound is a row of a table, or a sentence whose brackets hold sentences. They do if a stop, a colon or a semicolon in them follows four words or more with none between. Its parts are the sentences of each cell, or those in the brackets and the words before and after them. A short cell is one sentence of under four words.
- A status is a part with nothing but keywords, or a cell of one sentence that has a keyword among its first four words and no others than "not" and one such as "required" or "optional", which src/statuses.stet lists. A compound's name is its first part that isn't a status.
- A compound is cut into its parts, which are then followed as sentences, unless both drafts have it equally often, apart from the keywords in its statuses. One of over 200 words is always cut. A row of only short cells stays whole, unless another with its name is cut.
- A cut compound is still read whole as a title, a lead-in or the name before a colon.
- It becomes the new one with which it shares the most parts, counting first those that are in no other of its clause. They have to share a name, or a third of the shorter one's words. Its statuses go there too, and one that's just keywords is never followed away from the rest of its row.
- A short or repeated part that's lost is looked for where its whole compound scores best, if that's 60% of a perfect score.
- If its statuses change, comments on any part that stayed get the note. One that's all removed or added also gets a single warning that shows it whole, and so does one whose short name parts from its sentences for others of another strength. For a name with a digit, only the statuses count there.
- If a sentence moves, and just one side has statuses and its row came or went, only the statuses get a warning. That's "Removed" even if the row's sentences joined another with the same status.
- A warning about a change to one sentence of a row shows it after the row's first cells that have no keywords. One that's removed or added is shown without them.

Warnings:
- A keyword still counts with digits right after it, or after its stop or closing quote, since those may be a footnote's number. That goes for the words that set a standing too.
- A title or a sentence is shown without its label or its last stop, but with both brackets of each pair that it has. Brackets around several sentences are left out.
- A list's lead-in is the sentence or title just before it, however that ends. The list lasts as long as its lines are indented or have bullets or labels. An item of a nested list has the outer lists' lead-ins too. A parent clause is never a lead-in.
- A sentence that moves under a lead-in with other keywords is reported as changed. So is a name whose value has other keywords than before, and a comment that quotes either gets the note. In a list, the value is the one sentence with nothing but keywords, if there's just one.
- A word that moves only gets a warning if both sentences survive. There's one for each pair of an old and a new sentence, and comments on the old one get the note. The keywords of a lead-in or a value count, and "shall ... shall" is the same as "shall".

Standing:
- The summary counts these warnings with the others. A comment gets its note even if the editor chose where it went.
- If four words or more of a parent that's just a title go elsewhere than its home and lose their standing, they get a warning, though they have no row.
- Each tied passage is judged by its own sides, and not by where the rest of its clause went.

Comments:
- A sheet's separator is the comma, semicolon, tab or bar that gives it an `id` column.
- A sheet with an empty or repeated id is refused. Rows with only blank cells aren't comments.
- If several subclauses match a quote equally and would fare differently, the editor is offered every destination. Once relocated, the comment notes each match that leads there.
- A quote that's in no subclause needs half of a perfect score in its clause. If it has less, or is just a label, it isn't found, and the comment gets a note.
- The editor is also asked if a quote appears twice in its clause and the two fare differently, or if a comment's sentences survive only as another clause's.
- If fewer exact copies of a clause remain, even none, each of its comments is offered those and wherever else most of its words went. It's only given up if there's nothing to offer.

Lists of clauses:
- A list has at least two items, so "Clauses 4" is orphaned, and so is a list with an empty item, such as "4;" or "4; and 5". Any white space counts as a space, and "and" and the opening word may be in any case.
- A note names its clause by the plain number, as in "old A: ". If all of the items name one clause, however it's spelled, the comment fares as if it cited just that, and its notes name none.
- Any clause that would be orphaned alone has its reason as its note. An orphaned list gives the reason for each clause that has no new number, and no other notes.
- An answer that doesn't single out one of a list's questions is refused. For other comments, an answer's `old_clause` is ignored.

Homes:
- A parent never settles a tie for its subclauses, and a choice never makes a home.
- The clauses that a parent's own words would offer count among those that they lead to. If just one of those holds half of the homes, it's the home, even if fewer copies remain. The editor chooses among several.
- If none does, and its subclauses can't place it, the editor is offered all of those clauses, and the smallest section that holds more than half, or if there's none, each of the homes.
- With no homes to count, a parent follows its own words, and is offered any candidates of its direct subclauses before being orphaned.
- A clause with no words counts as vanished here, but one whose sentences survive as another clause's doesn't. A title is repeated if it's the title of two clauses of one draft.
- If a parent that's just a title is placed by its subclauses, there's no note about where the title's words went.
