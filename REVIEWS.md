# Reviews

Each review describes the program as it was then. Bugs 1, 2, 5 and 7 have since been fixed, and so has 6, apart from `100.` and `(1).`. So have two of the gaps: removed text that touches a listed word, and a comment on a speaker's heading. The owner has confirmed that a negation can't be ignored. **Bugs 3, 4, 8, 9 and 10 and the other gaps still stand.**

## 2027-01-07, after `--ignore`

I read the code and tried the built program on tracked changes, hidden text, parted words, sentence ends, citations, crossed-out headings, odd CSS, repeated passages, and the edges of `--ignore`, `--wpm` and `--limit`. I also gave it a file twice, a link, a folder, an empty file and one that was cut short. In 300 random files there was no crash, and both of the ticket's "must hold" rules held. Ten large or awkward files (up to 30 MB, 5,000 cards, 3,000 speakers or 3,000 CSS rules) each took under 5 seconds. I had no real export to try.

Unless it says otherwise, each input below is the passage in `<h4>Claim</h4><p>Smith 19</p><p>…</p>`.

### Bugs, worst first

**1. A skipped negation isn't flagged if deleted text touches it or stands inside it.**

    <mark>The ban will</mark> <ins>never</ins><del>soon</del> <mark>work</mark>.
    <mark>The ban will</mark> nev<del>a</del><ins>e</ins>r <mark>work</mark>.
    <mark>The ban will</mark> no<del>o</del>t <mark>work</mark>.
    <mark>The ban</mark> doesn<del>'</del><ins>’</ins>t <mark>work</mark>.

- Right: each is flagged. The card says "never", "not" or "doesn’t", and the debater reads the opposite (SPEC.md, and rule 2). For the first, NOTES.md also says that a deleted word and the `<ins>` that replaces it are two words.
- Got: `CARDS TO REVIEW: 0 of 1` for each, with no warning. The first is flagged if its `<del>` comes before its `<ins>`.
- Other flags are lost too: the hedge in `<mark>The ban</mark> <ins>might</ins><del>will</del> <mark>work</mark>.`, and the reversed word in `<mark>It is</mark> un<del>f</del><ins><mark>s</mark></ins><mark>afe</mark>.`

**2. A skipped negation isn't flagged if it's parted by any hyphen but the keyboard's, or by two.**

    <mark>The ban will</mark> nev&#x2010; er <mark>work</mark>.
    <mark>The ban will</mark> nev&shy;<br>er <mark>work</mark>.
    <mark>It is</mark> im- pos- sible <mark>to win</mark>.

- Right: each is flagged, "even where a hyphen parts them" (README.md). Text from a PDF can have the Unicode hyphen or the soft one at a line's end.
- Got: `0 of 1` for each. "nev- er" is flagged.

**3. Words that are read twice are missed or undercounted if a passage repeats a sentence,** as an article with a pull quote does. Card 1 is:

    “The ban will cut smog deaths by a third within five years.”</p>
    <p>She said that <mark>the ban will cut smog deaths by a third within five years</mark>.

- Right: if card 2 is an exact copy, or is just the highlighted part, it `Reads 12 words that card 1 has already read` (README.md: "a count of the words that are read twice").
- Got: `Reads 9 words` for the copy. For just the highlighted part, the shared passage is reported, but nothing is said to be read twice.

**4. White inside yellow is read if the white is a `div`'s.** After a card's last paragraph:

    <mark>read <div style="background:white">unread</div></mark>

- Right: `> read`, since "white inside yellow isn't read" (README.md). NOTES.md only says that a `div`'s background isn't a highlight.
- Got: `> read unread`. With a `p` in place of the `div`, it's right.

**5. The month of May is flagged as a hedge before a bracket, a semicolon, a hyphen or a line break.** As a card's citation:

    <mark>Li 19</mark> (Nature, 4 May)

- Right: no flag, since "May" with a capital isn't a hedge (NOTES.md).
- Got: `Skips the hedge "May".` In a passage, "(in May)", "May;", "May-June", "May’s" and `May<br>` are flagged too.

### For the owner to decide

I tried each of these. They follow from what README.md or NOTES.md says, but could hurt a user.

**A cut gets no flag**
- Struck text with its replacement typed right after it hides a listed word. Neither `<mark>The ban will</mark> <s>soon</s>never <mark>work</mark>.` nor `<mark>The ban</mark> <s>might</s><mark>will work</mark>.` is flagged. Nor is a skipped `not<span hidden>e</span>` or "notᵃ". Settle this with bug 1.
- A hidden or deleted full stop still ends a sentence. `No<span hidden> one. A</span> <mark>study finds harm</mark>.` shows as "No study finds harm", and isn't flagged.
- A sentence can seem to end early, as in `No Bldgs. <mark>Department agrees</mark>.` An opening line "(a) No" is taken for citation, so "State may ban cars" below it isn't flagged.
- A second cut of under ten words isn't linked to the longer card that it came from, even if both read the same words.

**The script or the time is wrong, with no warning**
- A file that's cut off outside a tag gets a normal report and exit code 0, so a speech can seem to fit when its end is missing.
- Unread words are printed in the script where a first paragraph is taken for a citation and more of the card follows. That happens if citation and passage share a line, as in `<mark>Smith 19</mark> It is false that <mark>bans work</mark>.` It also happens with no citation and no early number, if just capitalized words and a number are highlighted, as in "… that **China** built **40 ICBMs**."
- A second source's words are printed under the first citation, with no flag, if its line is "Roy (2021)".
- Cards under a Heading 1 such as "Extra cards", or under a crossed-out "2AC", are timed in the speech above.

**Headings**
- `<h4>Speaker: <s>Ben</s></h4>` becomes a card whose claim is "Speaker:". In a file whose claims are Heading 3, that heading, or one hidden Heading 4, drops every real claim from the script and the time. Those cards are flagged as having no claim.

**`--ignore`**
- `--ignore 'only $5'` keeps the flag on "only $5", and drops the one on "only 5 deaths". `--ignore "if U.S. forces"` doesn't match those very words. Neither gets a warning.
- A negation can't be ignored, which is still the open question in NOTES.md.

## 2027-01-07, a second look

The code is the same, so bugs 1 to 5 still stand, and the numbers go on from there. I tried lists, ellipses, parted prefixes, Unicode spaces, 14 declared encodings, misnested tags, more CSS, comments and footnotes, accented names, a pipe, and two documents in one file. I compared the overlaps in 400 random files with known answers (bug 8). Nothing crashed. 300 MB of pictures and a file given 1,001 times each took under 2 seconds, 21 MB of cards with 8,000 selectors took 11, and 104 MB took 37 seconds and 1.5 GB. I had no real export either.

As above, an input is the passage in `<h4>Claim</h4><p>Smith 19</p><p>…</p>`, unless it says otherwise.

### Bugs, worst first

**6. A skipped negation isn't flagged before some list numbers and ellipses.**

    It is not true that: 1. Taxes fail; or 2. <mark>Bans work</mark>.
    It is not true that: 1. Taxes fail, 2. <mark>Bans work</mark>.
    It is not true that 1. <mark>Bans work</mark>, or 2. Taxes fail.
    It is not true that:</p><p>1.1. <mark>Bans work</mark>.
    It is not true that…. <mark>Bans work</mark>.

- Right: each is flagged (SPEC.md, and rule 2). NOTES.md says that a sentence goes on past "a list item's number" and "an ellipsis", and README.md only warns of lists with no numbers.
- Got: `> Bans work`, with no flag. The first is flagged without its "or", the fourth with "1.", and the last with four typed dots. A list's first item is also missed if its number is `100.`, `(1).` or `“1.`.

**7. A cut that reverses a word isn't flagged at a line's hyphen, or at any hyphen but the keyboard's.** Bug 2 is about listed negations. These words aren't listed, and the first three have a plain hyphen.

    <mark>It is</mark> un- <mark>safe</mark>.
    <mark>It is</mark> il-</p><p><mark>legal</mark>.
    <mark>It is harm</mark>- less.
    <mark>Voters are</mark> anti&#8209;<mark>nuclear</mark>.

- Right: each is flagged, since it skips -less or a listed prefix and reads the rest (README.md and NOTES.md). Text from a PDF is often parted just there, and the last has a non-breaking hyphen.
- Got: "It is safe", "It is legal", "It is harm" and "Voters are nuclear", with no flag. `un-<mark>safe</mark>` and `anti-<mark>nuclear</mark>` are flagged.
- A cut that makes a negation is missed too, in `<mark>It is not</mark>- able <mark>progress</mark>.`

**8. Words that are read twice are missed if a still earlier card has them unread.** Unlike in bug 3, no passage repeats itself. These are three cards' passages:

    <mark>Diesel cars are the main source of smog in our cities.</mark> A ban saves many lives.
    <mark>A ban saves many lives.</mark> The cost to drivers is small and falls with each year.
    Diesel cars are the main source of smog in our cities. <mark>A ban saves many lives.</mark> The cost to drivers is small and falls with each year.

- Right: card 3 `Reads 5 words that card 2 has already read`. It has all 16 of card 2's words in a row, and both read the same five. NOTES.md counts a word against the first card that reads it.
- Got: card 3 shares words with both, but nothing is said to be read twice. Without card 1, the five words are reported.
- The count was too low in 11 of 266 random files that had three or four cuts of one source, and right in all 134 that had two.

**9. Lines that CSS sets apart run together, which hides a negation.**

    <span style="display:block"><mark>It will</mark> not</span><span style="display:block"><mark>work</mark>.</span>

- Right: "not" is flagged, since it ends one line of the page and "work" begins the next (rule 2).
- Got: `> It will work`, with no flag and no warning about CSS. Without the " not", the script says `It willwork`.

**10. A claim whose evidence is all crossed out isn't flagged, if that was one paragraph.** The whole file is:

    <h4>Claim</h4><p><s>Smith 19<br><mark>Bans work</mark></s></p>

- Right: `It has no citation.` NOTES.md says that if removed text "leaves a card with no citation or no date, the card is flagged for that".
- Got: `CARDS TO REVIEW: 0 of 1`. It's flagged if the two lines are paragraphs.

### For the owner to decide

I tried each of these. README.md and NOTES.md allow them or don't say, but they could hurt a user.

**Comments and footnotes count as ordinary text.** I wrote them by hand in Google Docs' style, with a raised mark in place and the text at the file's end.
- A comment on a speaker's heading makes a new speaker, "Ana[a]", who doesn't get Ana's `--pace`. If Ana has two headings in one speech, it's split, and a speech that's over its limit is reported as two that fit.
- A highlighted footnote of the first card is printed under the last card's citation and timed in that card's speech, with no flag.
- If the file ends with the debater's own argument, a comment is printed and timed as its citation. That card is flagged.
- A footnote's number passes for a date, so the citation `Smith<sup>[1]</sup>` isn't said to lack one.

**A cut gets no flag**
- After "It is not true that:", reading only the second of two items that have full stops is flagged if they're typed as "1." and "2.", or "a." and "b.". It isn't with "A." and "B.", with "I." and "II.", or in an `<ol>`, whose numbers the coach does see.
- `It is not true that [...]. <mark>Bans work</mark>.`
- A damaged contraction, as in `<mark>It does</mark>n’ t <mark>work</mark>.`, or the same with "nâ€™t".
- A cut inside a number, as in `0.<mark>5%</mark>` or `-<mark>3</mark>`.

**The script or the time is wrong, with no warning**
- A tracked correction of a digit or an apostrophe splits its word. `<mark>By 20<del>3</del><ins>5</ins>0 it works</mark>` is printed as "By 20 50 it works", and a corrected "doesn’t" as "doesn ’t".
- Typed dashes and en dashes don't part words, so the claim "Warming---extinction---now" is timed as one word.
- Highlighted words in a pasted article's own Heading 3 are left out, and nothing says so.
- Struck words are read if the `<s>` runs past a paragraph's end, as in `<s>old</p><p><mark>struck</mark></s>`.
- In a file that declares ISO-8859-9 but has Windows' dashes, they're dropped, so "work—ever" becomes "workever".

**Overlaps**
- Two copies of a 14-word passage aren't linked if one has "signif- icant", the ligature "ﬁ", a footnote's number or a tracked correction in its middle.
- Hidden text links unrelated sources, as when both have the same 13-word "Share this article…" line.
