# Reviews

## 2027-01-07, after `--ignore`

I read the code and tried the built program on tracked changes, hidden text, parted words, sentence ends, citations, crossed-out headings, odd CSS, repeated passages, and the edges of `--ignore`, `--wpm` and `--limit`. I also gave it a file twice, a link, a folder, an empty file and one that was cut short. In 300 random files there was no crash, and both of the ticket's "must hold" rules held. Ten large or awkward files (up to 30 MB, 5,000 cards, 3,000 speakers or 3,000 CSS rules) each took under 5 seconds. I had no real export to try.

Unless it says otherwise, each input below is the passage in `<h4>Claim</h4><p>Smith 19</p><p>…</p>`.

### Bugs, worst first

**1. A skipped negation isn't flagged if deleted text touches it or stands inside it.**

    <mark>The ban will</mark> <ins>never</ins><del>soon</del> <mark>work</mark>.
    <mark>The ban will</mark> nev<del>a</del><ins>e</ins>r <mark>work</mark>.
    <mark>The ban will</mark> no<del>o</del>t <mark>work</mark>.
    <mark>The ban</mark> doesn<del>'</del><ins>’</ins>t <mark>work</mark>.

- Right: each is flagged. The card says "never", "not" or "doesn’t", and the debater reads the opposite (SPEC.md, and rule 2). For the first, NOTES.md also says that a deleted word and the `<ins>` that replaces it are two words.
- Got: `CARDS TO REVIEW: 0 of 1` for each, with no warning. The first is flagged if its `<del>` comes before its `<ins>`.
- Other flags are lost too: the hedge in `<mark>The ban</mark> <ins>might</ins><del>will</del> <mark>work</mark>.`, and the reversed word in `<mark>It is</mark> un<del>f</del><ins><mark>s</mark></ins><mark>afe</mark>.`

**2. A skipped negation isn't flagged if it's parted by any hyphen but the keyboard's, or by two.**

    <mark>The ban will</mark> nev&#x2010; er <mark>work</mark>.
    <mark>The ban will</mark> nev&shy;<br>er <mark>work</mark>.
    <mark>It is</mark> im- pos- sible <mark>to win</mark>.

- Right: each is flagged, "even where a hyphen parts them" (README.md). Text from a PDF can have the Unicode hyphen or the soft one at a line's end.
- Got: `0 of 1` for each. "nev- er" is flagged.

**3. Words that are read twice are missed or undercounted if a passage repeats a sentence,** as an article with a pull quote does. Card 1 is:

    “The ban will cut smog deaths by a third within five years.”</p>
    <p>She said that <mark>the ban will cut smog deaths by a third within five years</mark>.

- Right: if card 2 is an exact copy, or is just the highlighted part, it `Reads 12 words that card 1 has already read` (README.md: "a count of the words that are read twice").
- Got: `Reads 9 words` for the copy. For just the highlighted part, the shared passage is reported, but nothing is said to be read twice.

**4. White inside yellow is read if the white is a `div`'s.** After a card's last paragraph:

    <mark>read <div style="background:white">unread</div></mark>

- Right: `> read`, since "white inside yellow isn't read" (README.md). NOTES.md only says that a `div`'s background isn't a highlight.
- Got: `> read unread`. With a `p` in place of the `div`, it's right.

**5. The month of May is flagged as a hedge before a bracket, a semicolon, a hyphen or a line break.** As a card's citation:

    <mark>Li 19</mark> (Nature, 4 May)

- Right: no flag, since "May" with a capital isn't a hedge (NOTES.md).
- Got: `Skips the hedge "May".` In a passage, "(in May)", "May;", "May-June", "May’s" and `May<br>` are flagged too.

### For the owner to decide

I tried each of these. They follow from what README.md or NOTES.md says, but could hurt a user.

**A cut gets no flag**
- Struck text with its replacement typed right after it hides a listed word. Neither `<mark>The ban will</mark> <s>soon</s>never <mark>work</mark>.` nor `<mark>The ban</mark> <s>might</s><mark>will work</mark>.` is flagged. Nor is a skipped `not<span hidden>e</span>` or "notᵃ". Settle this with bug 1.
- A hidden or deleted full stop still ends a sentence. `No<span hidden> one. A</span> <mark>study finds harm</mark>.` shows as "No study finds harm", and isn't flagged.
- A sentence can seem to end early, as in `No Bldgs. <mark>Department agrees</mark>.` An opening line "(a) No" is taken for citation, so "State may ban cars" below it isn't flagged.
- A second cut of under ten words isn't linked to the longer card that it came from, even if both read the same words.

**The script or the time is wrong, with no warning**
- A file that's cut off outside a tag gets a normal report and exit code 0, so a speech can seem to fit when its end is missing.
- Unread words are printed in the script where a first paragraph is taken for a citation and more of the card follows. That happens if citation and passage share a line, as in `<mark>Smith 19</mark> It is false that <mark>bans work</mark>.` It also happens with no citation and no early number, if just capitalized words and a number are highlighted, as in "… that **China** built **40 ICBMs**."
- A second source's words are printed under the first citation, with no flag, if its line is "Roy (2021)".
- Cards under a Heading 1 such as "Extra cards", or under a crossed-out "2AC", are timed in the speech above.

**Headings**
- `<h4>Speaker: <s>Ben</s></h4>` becomes a card whose claim is "Speaker:". In a file whose claims are Heading 3, that heading, or one hidden Heading 4, drops every real claim from the script and the time. Those cards are flagged as having no claim.

**`--ignore`**
- `--ignore 'only $5'` keeps the flag on "only $5", and drops the one on "only 5 deaths". `--ignore "if U.S. forces"` doesn't match those very words. Neither gets a warning.
- A negation can't be ignored, which is still the open question in NOTES.md.
