// The words that change a sentence when they're skipped. They're in lower case, and README.md
// repeats them.

// Stands for every word that ends in it, such as "don't".
pub const contraction = "n't"

pub const negations: List<Text> = list("""
  not n't cannot no non none nobody nothing nowhere never neither nor without hardly scarcely barely
  rarely seldom unlikely unable impossible
  aint arent cant couldnt didnt doesnt dont hadnt hasnt havent isnt shouldnt wasnt werent wont wouldnt
  """)

pub const conditions: List<Text> = list("unless if except until only assuming although though")

pub const hedges: List<Text> = list("""
  might may could perhaps maybe possibly potentially probably likely allegedly supposedly reportedly
  arguably sometimes almost nearly
  """)

// These reverse the rest of a word, as in "unsafe" and "harmless".
pub const negative_prefixes: List<Text> = list("un in im il ir dis mis non anti anti-")
pub const negative_suffix = "less"

fn list(words: Str) -> List<Text> { words.words().map(word => "{word}") }
