# Notes

## Open questions about the spec
- **What is a "spoken sentence"?** It could be a sentence of the source that's partly read, or a sentence that the reader builds from several. Both are taken: a sentence counts if any word of it is read, or if the reading breaks off in the middle of an earlier sentence and resumes in the middle of a later one. A negation in any other unread sentence isn't flagged.
- **Which negations are "listed"?** The spec names only "not", with "unless" and "might". The lists are in README.md.
- **How does a file mark its cards and speakers?** The spec doesn't say. Cards follow the layout of the Verbatim template, and speakers come from headings (README.md).
- **Should cards with the same passage be merged?** They aren't. Each stays in the script, and the overlap is reported.

## Rules that must always hold
1. The script has exactly the words that I highlighted, in order, under their own claim and citation.
2. If I skip a listed negation in a sentence that I read from, the card is flagged.
3. Two cards are never treated as one because they share a claim. Only shared passage text links them.
4. Every card is timed once, for the speaker who reads it, and a time is never rounded down.
5. If a file can't be read, I'm told, and I get no report that looks complete.
