# Notes

## Open questions
- The spec names no file formats. Drafts are read as plain text or Markdown, and comments as CSV. Does the group keep them in something else?
- A comment is "either relocated or listed as orphaned", but a tie needs an answer that the editor may not have yet. Until then it's listed as orphaned, with its candidates. Should it have a list of its own?

## Rules that must always hold
1. Every comment comes out exactly once, either relocated or orphaned.
2. Nothing that a reviewer wrote is changed, apart from the clause number.
3. The fast alignment gives exactly the score that the plain one does.
4. When destinations are equally good, the editor chooses. The program never does.
5. A comment goes where its words went, and not to a clause that only resembles them.
6. A changed "shall", "may" or the like never passes without a warning.
7. A run never overwrites a file, and never leaves half of its results.
