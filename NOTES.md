# Notes

## Open questions about the spec
- **Is "never" a word that I can see in `will<s>soon</s>never`, with no space on either side of the crossed-out letters?** Today it isn't flagged, since what's left is "willnever". Flagging it would also flag the "no" in a corrected `no<s>r</s>w`.

## Rules that must always hold
1. The script has exactly the passage words that I highlighted and that aren't hidden or crossed out, in order, under their own claim and citation.
2. If I skip or cross out a listed negation in a sentence that I read from, the card is flagged, even with a footnote's mark on the word, and whatever I ignore. If I can see the negation on the page, that holds whatever hidden or crossed-out letters touch it or stand inside it.
3. Two cards are never treated as one because they share a claim. Only shared passage text links them.
4. Every card is timed once, for the speaker who reads it, and a time is never rounded down. Each highlighted word under a claim is timed exactly once, whether it's in the citation or the passage.
5. If a file can't be read, I'm told, and I get no report that looks complete.
6. A card's citation is printed as its citation, and none of it is among the passage's words or links two cards.
7. A speech is said to fit just when all of its words can be read within its limit. Cutting as I'm told, or reading at the pace given, makes it fit.
8. Every card is counted once, in one speech or in none, and the words add up to the timing table's.
9. `--ignore` changes nothing in the script, the timing or the speeches.
10. Every flag that I'd get without `--ignore` is either printed or counted as ignored, and never both.

## Other rules
- A transparent background lets the highlight around it show through, as in a browser. "Nearly white" means that red, green and blue are all at least E8, on a white page. Such a color counts as transparent if it's less than half opaque.
- A paragraph's own background is a highlight. That of the page, a `div`, a list or a table isn't.
- A highlight that's left open ends with the element around it. As in a browser, a paragraph, list item, cell, row or heading ends where the next one begins, even with no end tag.
- Text that's hidden (`hidden`, `display: none`, `visibility: hidden`) or deleted (`<del>`, or struck through by `<s>`, `<strike>` or `line-through`) counts as unhighlighted. As in a browser, an element's own `text-decoration` can undo its strike, but one inside it can't. A deleted word and the `<ins>` that replaces it are two words. Underlining and bold mean nothing.
- Claims and citations are printed and timed as if their hidden and deleted text weren't there, with single spaces. In a citation's cuts, it still counts as skipped. If it leaves a card with no citation or no date, the card is flagged for that.
- A speaker's or a speech's heading is read in the same way, so one with nothing left names neither. It still ends the card before it, unless it's smaller than a claim. A speaker's heading with nothing left doesn't set the size of a claim.
- The square brackets of a comment's mark needn't be raised, if all that's between them is. A crossed-out speaker's heading that only has such a mark left names nobody and isn't a claim. If it's smaller than a claim, the mark is text of the card above it.
- If a card's first lines have nothing left, and the next opens with names and a year, that one is taken for the card's first line.
- A claim with nothing left ends the card before it, and what follows has no claim. So a wholly hidden card isn't listed, numbered or timed.
- CSS selectors may use names, classes, ids and ancestors. These aren't applied, and get a warning on standard error: a background or a way of hiding, striking or raising text under any other selector, in an at-rule, in a nested rule or in a `<style>` that isn't for every screen; a computed or unknown color; a gradient; and a linked or imported style sheet, other than Google Docs' fonts.
- A file is read by its byte order mark, or else as UTF-8 if it's valid, or else in its declared encoding, or else as Windows-1252. One that isn't valid in that encoding, ends inside a tag or a comment, isn't HTML (as a .mht web archive isn't) or has no cards is refused. One that's cut off anywhere else can't be told from a whole file.
- As in a browser, a comment ends at `-->` or `--!>`, and `<!-->` and `<!--->` are whole comments. Unlike in a browser, one also ends at `-- >`.
- In the script, skipped letters inside a word close up, and any other gap is one space. Control characters and invisible ones are dropped, except that a zero-width space counts as a space.
- A claim with nothing under it is the debater's own argument. It's read and timed, and isn't flagged.
- Highlighted text with no claim above it makes a card, shown as "(no claim)". Highlighting in a heading is ignored, unless the heading is smaller than a claim and names no speaker, which makes it part of the card's text.
- In a citation's second line, only brackets of the kind that opens it are counted, and words are counted as for timing. Its hidden and deleted words needn't count, unless one is a negation, whole or parted once by a footnote or the keyboard's hyphen. A sentence that would go on from the citation without that line still does.
- A line is flagged as a second citation if it opens with names and a year either with its hidden and deleted text or without it. A space has to come before the year, so "Roy’21" isn't one. The line is still passage for overlaps.
- A citation's date is its first word with a digit. With none, the whole citation is timed.
- A speaker reads until another is named or the file ends. Speakers with the same name, in any case and any file, are timed together. `--pace` for a name that never speaks is refused.
- If a Heading 1 begins with a speech, no Heading 2 in that file stands for one. In a file with `Speaker:` headings, nor does a heading of a claim's size.
- Speeches are listed in the order of their first cards, and one with no cards isn't listed. The speaker is spelled as on the first card, and is left out if it's the speech's or the file's name, in any case. Files are told apart by the names given, so one that's given twice has each card twice in the same speech.
- The time beside a card is that of the speech's words so far, rounded up. The words that fit are the most that can be wholly read within the limit, and a speech that fits exactly has 0:00 to spare.
- Time runs out at the first word that doesn't fit, in the order claim, citation, passage. Five timed words are quoted from there, with their punctuation, or fewer if the card ends.
- A `--limit` has one or two digits of minutes and two of seconds. It may be for a speech that no file has, and the last for a name wins.
- A sentence is read from if any word of it is read, or if the reading breaks off in the middle of an earlier sentence and resumes in the middle of a later one. A negation in any other unread sentence isn't flagged.
- A sentence ends at `.`, `!` or `?` before a capital, outside any brackets that were opened on that line. It goes on past a possible abbreviation (a usual one, one like "Nat'l.", or any capitalized word of up to four letters), a list item's number, "Yahoo!", an ellipsis, and the end of a paragraph that has no such stop.
- A word of single digits, such as "2" or "1.1", may come straight after an opening quote or bracket, an em dash, a comma, a colon or a semicolon. "$2", "G7", "3-2", "1,5" and "3:1" aren't such words.
- A sentence can go on from a citation into its passage, since the citation may really be the passage's first line. It does if the passage begins in lower case, or if the citation opens with a word such as "In" or "Since", or breaks off at one such as "that" or "of". From a line that's only a citation because of an early digit, it always can, unless the line ends with a bracket, or with a name and a date, and the passage begins with a capital.
- A cut reverses a word if it skips -less, or un-, in-, im-, il-, ir-, dis-, mis-, non- or anti-, and reads on from there. "In-" with a hyphen, as in "in-depth", doesn't count.
- A listed word isn't seen if another letter is joined to it, unless just one of the two is hidden or crossed out. A digit does no harm, and nor do raised letters (`<sup>`, or `vertical-align: super`), which the flag's reason leaves out. A character such as "ᵃ" doesn't count as raised.
- A flag that a parted word gets as one word quotes all of its parts, so "can- not" has one flag. One that only a part gets is quoted from that part on, as "if" is in "short- if". A soft hyphen is never printed, so its word is quoted as "nev er".
- A word that gets a flag with its hidden and crossed-out letters is quoted with them, so `may<s>be</s>` is "maybe". A crossed-out negation gets no flag of its own in a word that has another, as in `<s>non</s>violent`.
- A removed space or punctuation mark still parts a negation from the next word, as in `will<s> soon</s>never`.
- In a citation, an issue number that only shows without its removed text, as in `No<s>s</s>. 3`, gets no flag for that.
- A word that's reversed at both ends, as "mis**trust**less" is, has one flag.
- The TEXT of `--ignore` is split into words at its spaces, and punctuation around a word is dropped. Any kind of apostrophe matches any other.
- An ignored word is found wherever it could be flagged, as in "could've" or "cou- ld". "Al- though" counts both as "although" and as "though". Removed text is only overlooked for a flag that it hid, so `--ignore may` leaves the flag on `may<s>be</s>`, and `--ignore "as if"` the one in `as <s>good</s> if`.
- A phrase's first or last word isn't whole if an apostrophe or a hyphen joins more to it, so "if you" isn't in "if you're". A footnote's mark may touch either end of a phrase, but one between its words breaks it. A phrase can go on from a citation into its passage wherever a sentence can.
- An ignored word, or any word of an ignored phrase, loses every flag that it has, and each is counted. So "un**til**" loses two, the condition and the negative part. A word with a skipped or crossed-out negation keeps all of its flags, even in an unread sentence between two that are joined. `<s>might</s>never` is two words.
- Cards with the same passage aren't merged. Each stays in the script.
- Overlaps ignore case and punctuation, and are reported on the later card. "Don't", "U.S." and "1,000" are one word each, and "well-known" is two. Each word is counted against the first card that has it, or reads it.
