// Helpers that put some HTML in the middle of a sentence that's read from, and look at the review.
import ./main { report_on }

fn review_of_sentence(html: Str, ignored: [Str] = []) -> Text {
  card = "<h4>A</h4><p>Li 19<p><mark>Aid</mark> {html} <mark>works</mark>."
  report_on(`<style>.note{vertical-align:super}</style>` + card, :review, ignored)
}

// Returns the reasons for all of the flags.
pub fn reasons_for(html: Str) -> Text {
  review_of_sentence(html).lines().filter_map(line => line.strip_prefix("   - ")).join("\n")
}

// Returns each reason that begins with this wording.
pub fn reasons_with(wording: Str, html: Str) -> List<Text> {
  reasons_for(html)
    .replace(". ", ".\n")
    .lines()
    .filter(line => line.starts_with(wording))
    .map(line => "{line}")
}

// Returns the review's first line.
pub fn count_line(html: Str, ignored: [Str]) -> Text {
  review_of_sentence(html, ignored).lines()[0]
}

pub const one_ignored = "CARDS TO REVIEW: 0 of 1 (1 flag ignored)"
