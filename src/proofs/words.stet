// Passes on the one thing that's proved of splitting, to the claims that use `words_of`.

part of words

pub proof fn has_no_empty_word(text: Str) {
  claim every word in words_of(text) { not word.is_empty() }
}
