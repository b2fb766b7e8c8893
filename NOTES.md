# Notes

Here, as in README.md, "removed" means hidden, deleted or struck.

## Rules that must always hold
1. The script has exactly the passage words that I highlighted and that aren't removed, in order, under their own claim and citation.
2. If I skip or cross out a listed negation in a sentence that I read from, the card is flagged, even with a footnote's mark on the word, and whatever I ignore. If the negation is a word of its own without the removed text, that holds whatever removed letters touch it or stand inside it.
3. Two cards are never treated as one because they share a claim. Only shared passage text links them, and each still stays in the script.
4. Every card is timed once, for the speaker who reads it, and counted once, in one speech or in none, so the words add up to the timing table's. Each highlighted word under a claim is timed exactly once, whether it's in the citation or the passage, and a time is never rounded down.
5. If a file can't be read, I'm told, and I get no report that looks complete.
6. A card's citation is printed as its citation, and none of it is among the passage's words or links two cards.
7. A speech is said to fit just when all of its words can be read within its limit. Cutting as I'm told, or reading at the pace given, makes it fit.
8. `--ignore` changes nothing in the script, the timing or the speeches. Every flag that I'd get without it is either printed or counted as ignored, and never both.

## Other rules

### Files and highlights
- A file is read by its byte order mark, or else as UTF-8 if it's valid, or else in its declared encoding, or else as Windows-1252. One that isn't valid in that encoding, ends inside a tag or a comment, or isn't HTML (as a .mht web archive isn't) is refused.
- An HTML comment ends at `-->`, `--!>` or `-- >`, and `<!-->` and `<!--->` are whole comments.
- CSS selectors may use names, classes, ids and ancestors. These aren't applied, and get a warning on standard error: a background or a way of hiding, striking or raising text under any other selector, in an at-rule, in a nested rule or in a `<style>` that isn't for every screen; a computed or unknown color; a gradient; and a linked or imported style sheet, other than Google Docs' fonts.
- "Nearly white" means that red, green and blue are all at least E8, on a white page. Such a color is transparent if it's less than half opaque, and a transparent background lets the highlight around it show through. So does that of the page, a `div`, a list or a table, but a paragraph's own counts. Underlining and bold mean nothing.
- An end tag closes the innermost element of its name, with all that's left open inside it. A paragraph, list item, cell, row or heading also ends where the next one begins.
- Text is removed inside `hidden`, `display: none`, `visibility: hidden`, `<del>`, `<s>`, `<strike>` or `line-through`. An inner `visibility: visible` undoes `visibility: hidden`, but only an element's own `text-decoration` can undo its strike. A deleted word and the `<ins>` that replaces it are two words.
- In the script, skipped letters inside a word close up, and any other gap is one space. Control characters and invisible ones, such as a soft hyphen, are never printed, and a zero-width space counts as a space.

### Headings
- Highlighted text with no claim above it makes a card, shown as "(no claim)". A heading that's smaller than a claim and names no speaker is part of the card's text. Highlighting in any other is ignored.
- A heading or a citation is read as if its removed text weren't there, with single spaces. A heading that's wholly removed is no claim, speaker or speech, but still ends the card before it, unless it's smaller than a claim. So a wholly hidden card isn't listed, numbered or timed.
- A speaker's heading doesn't set the size of a claim, even if it's wholly removed.
- The square brackets of a comment's mark needn't be raised, if all that's between them is. A removed speaker's heading with only such a mark remaining counts as wholly removed. If it's smaller than a claim, the mark is text of the card above.
- If a Heading 1 begins with a speech, no Heading 2 in that file stands for one. In a file with `Speaker:` headings, nor does a heading of a claim's size.

### Citations
- A citation is the card's first paragraph, if nothing in it is highlighted or only names and a date are. Otherwise it's that paragraph's first line, if the same is true of the line, or if one of its first ten words has a digit and more of the card follows. If the first lines are wholly removed, and the next opens with names and a year, that one is taken for the first.
- Its second line is the one line or paragraph after it, if that has no highlight, opens with `(` or `[`, and has at most one word after that bracket closes. It's printed on the citation's line. Only brackets of the opening kind are counted, and words are counted as for timing. Removed words needn't count, unless one is a negation, whole or parted once by a footnote or the keyboard's hyphen.
- A citation's date is its first word with a digit. With none, the whole citation is timed. A citation or a date that's removed counts as missing.
- A second citation's line opens, with its removed text or without it, with one to five names, each capitalized or one of "and", "&", "et" and "al.", and not with a word such as "In". Then come a space, a year of two or four digits, and a comma, hyphen, dash, `(`, `[` or the line's end. The line is still passage for overlaps.
- An issue number may only show without its removed text, as in `No<s>s</s>. 3`.

### Timing
- A speaker reads until another is named or the file ends. Speakers with the same name, in any case and any file, are timed together. `--pace` for a name that never speaks is refused.
- Speeches are listed in the order of their first cards, and one with no cards isn't listed. The speaker is spelled as on the first card, and is left out if it's the speech's or the file's name, in any case. A file whose name is given twice has each card twice in the same speech.
- A speech's room is the most words that could be added, and one that fits exactly has 0:00 to spare. Time runs out at the first word that doesn't fit, in the order claim, citation, passage. Five timed words are quoted from there, with their punctuation, or fewer if the card ends.
- A `--limit` has one or two digits of minutes and two of seconds. It may be for a speech that no file has, and the last for a name wins.

### Sentences
- A sentence is read from if any word of it is read. Two are joined into one if the reading breaks off in the middle of the first and resumes in the middle of the second.
- A sentence ends at `.`, `!` or `?` before a capital, outside any brackets that were opened on that line, and removed text counts for that. It goes on past a possible abbreviation (a usual one, one like "Nat'l.", or any capitalized word of up to four letters), "Yahoo!", an ellipsis or a full stop after one, and the end of a paragraph that has no stop.
- It also goes on past a number such as "12." or "iv." at a line's start, or after a colon, a semicolon or a full stop, and past a word of single digits such as "2." or "1.1." anywhere. That word may come straight after an opening quote or bracket, an em dash, a comma, a colon or a semicolon, but "$2", "G7", "3-2", "1,5" and "3:1" aren't such words.
- A sentence can go on from a citation into its passage if the passage begins in lower case, or if the citation, with its second line or without it, opens with a word such as "In" or breaks off at one such as "that". From a line that's only a citation because of an early digit, it always can, unless the line ends with a bracket, or with a name and a date, and the passage begins with a capital.

### Flags
- A cut reverses a word if it skips -less, or un-, in-, im-, il-, ir-, dis-, mis-, non- or anti-, and reads on from there. "In-" with a hyphen doesn't count, and a word that's reversed at both ends has one flag.
- A listed word isn't seen if another letter is joined to it. A digit does no harm, and nor do raised letters (`<sup>`, or `vertical-align: super`), which the reason leaves out.
- A word is also checked with its parts joined wherever a letter, a hyphen, a space or a line's end, and a lower-case letter come in a row. U+2010, U+2011 and a soft hyphen before such a gap count as the keyboard's hyphen. A flag on the joined word quotes every part, so "can- not" has one. A flag that only a part gets is quoted from that part on, as "if" is in "short- if".
- Within its sentence, a word also gets each flag that it would without the removed text, and is then quoted without it. One that has the flag with its removed letters is quoted with them, so `may<s>be</s>` is "maybe". A removed space or punctuation mark still parts a negation from the next word, as in `will<s> soon</s>never`.
- A removed listed word is flagged even if it runs into letters that aren't, as in `<s>might</s>will`. A removed negation gets no flag of its own in a word that has another, as in `<s>non</s>violent`.
- Overlaps ignore case and punctuation. "Don't", "U.S." and "1,000" are one word each, and "well-known" is two. Each word is counted against the first card that has it, or reads it.

### `--ignore`
- Its text is split into words at its spaces, and any kind of apostrophe matches any other.
- A single word is found wherever it could be flagged, as in "could've" or "cou- ld", and "al- though" counts as "though" too. Removed text is only overlooked for a flag that it hid, so `--ignore may` leaves the flag on `may<s>be</s>`, and `--ignore "as if"` the one in `as <s>good</s> if`.
- A phrase's words have to be whole and in a row, with only spaces or line breaks between, so "if you" isn't in "if you're" or "if you-th". A footnote's mark may touch either end. A phrase can go on from a citation into its passage wherever a sentence can.
- Each ignored word loses every flag that it has, and each is counted, so "un**til**" loses two. A word with a skipped or removed negation keeps all of its flags, even in an unread sentence between two that are joined. `<s>might</s>never` is two words.
