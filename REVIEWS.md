# Reviews

## 2027-01-08, of 577e109
Tried: lists with odd separators, with quotes and with answers; many forms of heading and citation; ISO-style annexes; lead-ins, tables and repeated wording; malformed sheets; pipes, links and bad `--out` paths; the terminal's questions; the bench load, and single clauses of 4,000 sentences or rows. On 12,000 random pairs of drafts, 851 of which were refused, nothing panicked, each comment came out once, and each list got the numbers that its clauses got alone. The seven bugs below were seen in the built program, and none is in the new rules for lists.

In the drafts, `/` is a line break, so `//` leaves a blank line. These stand for sentences:
- K: The sensor shall replace its session key once every hour.
- K': the same with "may".
- L: The gateway should record each failed attempt to join in an audit log.
- P: The transmit level shall not exceed 14 dBm at the antenna connector.

### Bugs, worst first
1. **A comment on "Annex 1" or "Appendix 2" is taken for one on clause 1 or 2.**
   - Input: old `1 Keys / K // 2 Logs / L`, new `1 Logs / L // 2 Keys / K`, and comments on `Annex 1`, `Appendix 2` and `2, Annex 1`.
   - Right: all three are orphaned, since the old draft has no such clause (NOTES.md, Comments).
   - Seen: they're relocated to `2`, `1` and `1, 2`, with no note and exit 0. If the drafts do end with `Appendix 1 Test method`, that text silently joins the clause before, and the comment still goes with clause 1.

2. **An item moves from a "shall" list to a "may" list with no warning, if the lead-in has an abbreviation.**
   - Input: old `1 Protocols / The device shall support the features in Fig. 3: / - secure boot with signed images / - remote wipe of stored keys // The device may support the features in Fig. 4: / - export of logs over serial`. In the new draft, the "remote wipe" line is in the second list. A comment on 1 quotes it.
   - Right: "Changed: shall -> may" and a note, as with "Figure 3" and "Figure 4" (rule 6). No limit in README.md covers this.
   - Seen: warnings.txt is empty, and there's no note. The same goes for lead-ins that end `(e.g. TLS):` or `(see: Table 1):`.

3. **A line of plain text that starts with `#12` hides every top-level clause.**
   - Input: old `1 Keys / K // 2 Wiring / The earth conductor shall be no thinner than / #12 AWG along its whole length. // 3 Power / P`, the same with K' as the new draft, and comments on 1, 2 and 3.
   - Right: three clauses, three relocated comments and a warning about K, as with `No. 12 AWG`. Or else a refusal. The line continues a sentence, and isn't a heading in Markdown either.
   - Seen: each draft is one clause, 12. All three comments are orphaned with "the old draft has no such clause", there's no warning, standard error is empty, and the exit code is 0. If the old draft wraps after `#12` and the new one before it, the comment on 3 is relocated to 12 with no note.

4. **Two clauses with the same title trade "shall" and "may", with no warning, and their comments cross over.**
   - Input: old `1 Sensors // 1.1 General / K // 1.2 Power / P // 2 Gateways // 2.1 General / K' // 2.2 Logs / L`. The new draft has K' in 1.1 and K in 2.1. Comments on 1.1 and 2.1.
   - Right: README.md's Limits say that such a trade is "read as two edits, and the comments stay with their clauses", and rule 6 asks for warnings. NOTES.md's rule on exact copies pulls the other way, but then the editor should at least be warned or asked.
   - Seen: 1.1 goes to 2.1 and 2.1 to 1.1, with no note, an empty warnings.txt and exit 0.

5. **A clause that's edited to agree with another "vanishes".**
   - Input: the old draft of bug 4, and a new one with K' in both 1.1 and 2.1. Two comments on 1.1, one of which quotes "replace its session key".
   - Right: both go to 1.1, or the editor is asked, and the warning is "shall -> may". One word changed, and the quote is still there word for word. That works if the two titles differ.
   - Seen: 1.1 is `vanished`, and both are orphaned for good, because the words "weren't found in the new draft". The warning is "Removed: shall".

6. **Every answer given at the terminal is lost if the parent of `--out` doesn't exist.**
   - Input: old `1 A / K`, new `1 A / K // 2 A / K`, two comments on 1, and `--out results/first` with no folder `results`. Answer both questions.
   - Right: it refuses before asking, as it does for a folder that exists, or it saves the answers. The bench load has 89 comments to ask about.
   - Seen: it asks everything, then says "couldn't save the results", exits with 3 and keeps nothing.

7. **The warnings are false when an item is in two lists and leaves one.**
   - Input: old `1 Features / A sensor shall support: / - secure boot with signed images / - remote wipe of stored keys // A gateway may support: / - secure boot with signed images / - export of logs over serial`. The new draft lacks the sensor's "secure boot" line.
   - Right: one warning, that the sensor's "shall" item was removed.
   - Seen: "Changed: shall -> may", and "Removed: may" for the gateway's item, which is still there. With the drafts swapped, it reports that item as added.

### For the owner to decide
Each of these follows README.md or NOTES.md, was tried, and could hurt a user.
- A requirement weakens with no warning when "TLS 1.3 and SSH" becomes "TLS 1.0", when "has to" becomes "is free to", when its clause moves from "Required features" to "Recommended features", or when "shall encrypt the payload and may compress the header" becomes "shall compress the payload and may encrypt the header".
- `Annex A, 2` is renumbered to `A, 3` with no note, though the reviewer may have meant A.2.
- A list that loses a clause is relocated to the rest, with a note. A comment that two clauses conflict may then be moot. This is NOTES.md's open question.
- Some headings silently join the clause before, and their comments go there or are orphaned: `Appendix A.1`, `1.2 Keys` right under `1 Security`, and a last clause `4 eSIM test`, `Annex A informative` or `Annex A-Test`. A paragraph that starts `2.4 GHz` after 2.3 takes that clause's comment to "2.4".
- A colon or "e.g." ends a title, so text that moves under `Annex A Tests: power (informative)` stays binding. There's only an "Added: informative" about the heading.
- A renamed parent with one subclause is placed at that subclause, and not at the new parent.
- A quote that spans two subclauses follows the longer part, and nothing says that the rest went elsewhere.
- Leading zeros are dropped, so a comment goes to "1.2" in a draft that numbers it 1.02. Neither page says so.
- 4,000 copies of one clause take 19 s, against 1 s for 1,000.

## 2027-01-08, of 0fd457b
This looked where the review above didn't, at the same code. Tried: lists with labels such as `b)`; tables and labeled values; title pages; other styles of Markdown; placeholder and very long quotes; stale answers, Ctrl-C and Ctrl-D; carrying a sheet twice; real revisions of four licenses; hex dumps of 80,000 words, and 4,000 clauses from one template.

Three kinds of random drafts were tried too. About 34,000 pairs with one known edit, among much repeated wording, gave no missed warning or misplaced comment. In 10,000 pairs with sections, reordering the clauses changed no placement, question or row of clauses.csv. About 18,000 pairs with edited lists found bug 2.

The three bugs below were seen in the built program. The drafts are written as above, with the same K, K', L and P.

### Bugs, worst first
1. **A date on the title page swallows a draft whose headings are `1.`, `2.`, `3.`, and every comment goes to the day of the month.**
   - Input: old `1. Keys / K // 2. Logs / L // 3. Power / P`, new `Sensor standard // 8 January 2027 // 1. Power / P // 2. Keys / K // 3. Logs / L`, and comments on 1, 2 and 3.
   - Right: they go to 2, 3 and 1, as with `January 8, 2027`. Or else a refusal, as when the headings have no stops or there's a `1.1`. README.md's Limits allow a stray first clause, but not the loss of the real ones. The numbers fall here, and NOTES.md only takes `1.` for a step of a list "in a draft whose headings have no such stops".
   - Seen: the new draft is one clause, 8. All three comments are relocated to 8, with no note, nothing on standard error and exit 0. If just the old draft starts with `3 March 2026`, the comments on 1 and 2 are orphaned with "no such clause", and the one on Power goes to Logs.

2. **A short item of a list is followed by its label, and not by its words.** So a requirement is dropped with no warning, or a comment goes to the wrong clause. It happens to items of one or two words, with labels such as `a)`, `(a)` and `1)`.
   - Input: old `1 Sensors / The sensor shall support: / a) secure boot / b) export of logs over serial`, new `1 Sensors / The sensor shall support: / a) export of logs over serial`. Two comments on 1, one of which quotes "secure boot".
   - Right: "Removed: shall", since an item that's removed gets a warning if its lead-in has a keyword (NOTES.md, Warnings). The comment with the quote is orphaned. Both happen with `-` for the labels.
   - Seen: warnings.txt is empty, and the comment with no quote has no note. The other is relocated, with "the quoted words changed".
   - Second input: old `1 Sensors / The sensor shall support: / a) export of logs over serial / b) SSH // 2 Gateways / The gateway may support: / a) DHCP`, new `1 Sensors / The sensor shall support: / a) SSH // 2 Gateways / The gateway may support: / a) export of logs over serial / b) DHCP`. A comment on 1 quotes "SSH".
   - Right: it stays in 1, the only clause that has SSH (rule 5), and only the export of logs gets a warning. Again that happens with `-`.
   - Seen: it's relocated to 2, with "the quoted words changed" and exit 0. There are false warnings that "b) SSH" became "b) DHCP", shall -> may, and that "a) SSH" was added.

3. **Two features of one clause trade "Required" and "Optional" with no warning, if the word stands apart from the feature's name.**
   - Input: old `1 Features / | Secure boot | Checks each image. | Required | / | Remote wipe | Erases the keys. | Optional |`. The new draft has the last two cells swapped. A comment on 1.
   - Right: a warning for each row, and a note (rule 6), as when the middle cells have no full stops. None of README.md's Limits on warnings covers this.
   - Seen: warnings.txt is empty, there's no note, and the exit code is 0.
   - The same goes for `Secure boot: /   Required. / Remote wipe: /   Optional.`, though NOTES.md promises a warning for a label whose value changes. So it does for "It is required." and "It is optional." after each feature's sentence, and for `In normal mode: / - K // In test mode: / - K'` with K and K' swapped.

### For the owner to decide
Each of these was tried, and could hurt a user, but README.md or NOTES.md allows it or doesn't say.
- One word of a two-word quote is enough to find it, so `N/A` in the quote column follows the word "a". On `1 Keys / K P Each node has a name.`, that comment is orphaned for good if the last sentence is deleted. If the sentence moves, the comment goes with it, with no note.
- A requirement weakens with no warning when an X moves from a table's "Mandatory" column to its "Optional" one, when "MUST" becomes "must", which RFC 8174 makes non-binding, or when Markdown strikes it out with `~~` or hides it in `<!-- -->`.
- When a lead-in changes from "shall" to "may", there's a warning, but a comment that quotes one of its items gets no note.
- Markdown's underlined headings are silently ignored if deeper ones use `###`. In `1 Keys / ====== / K // 2 Logs / ====== / L // ### 2.1 Power / P`, comments on 1 and 2 are orphaned, and K can become K' with no warning. A comment such as `# 2 retries at most` between `~~~` fences becomes a clause.
- A title ends where it wraps before a capital. So text that moves under `Annex A Tests for / Gateways (informative)` stays binding, with no warning at all if both drafts have that annex.
- An answer is accepted even if its row's `candidates` are no longer the question's. If "3" was chosen from "2, 3", and an inserted clause makes those 3 and 4, the comment silently goes to the copy that was turned down.
- Ctrl-C at a question loses the answers so far. Ctrl-D saves them, but neither the prompt nor README.md says so.
- If relocated.csv is carried to a third draft, `old_clause` and `carry_note` keep the first run's values, and the new ones are in `old_clause_2` and `carry_note_2`. Neither page says so.
- An inexact quote of 17,000 words takes 1.1 GB, and a run with quotes of 70,000 was killed. No real sheet is likely to have one.
