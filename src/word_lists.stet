// The words that the checks look for, in lower case. README.md repeats those that are flagged.

// Stands for every word that ends in it, such as "don't".
pub const contraction = "n't"

pub const negations: List<Text> = list("""
  not n't cannot no non none nobody nothing nowhere never neither nor without hardly scarcely barely
  rarely seldom unlikely unable impossible
  aint arent cant couldnt didnt doesnt dont hadnt hasnt havent isnt shouldnt wasnt werent wont wouldnt
  """)

pub const conditions: List<Text> = list("unless if except until only assuming although though")

pub const hedges: List<Text> = list("""
  might may could perhaps maybe possibly potentially probably likely allegedly supposedly reportedly
  arguably sometimes almost nearly
  """)

// These reverse the rest of a word, as in "unsafe" and "harmless".
pub const negative_prefixes: List<Text> =
  list("un in im il ir dis mis non anti un- im- il- ir- dis- mis- anti-")

pub const negative_suffix = "less"

// A citation doesn't open with one of these, as "In March 2019" does,
pub const sentence_openers: List<Text> = list("""
  after although as at because before between by despite during even from if in on since though
  through unless until when while within
  """)

// or break off at one of these.
pub const joining_words: List<Text> = list("""
  a an the and but or nor that which who than as at by for from in into of on to with is are was
  were be been has have had will would can could not
  """)

fn list(words: Str) -> List<Text> { words.words().map(word => "{word}") }
