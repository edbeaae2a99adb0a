// Lemmas about the words in a text.
part of verdict

proof fn cell_adds_word(text: [u8], word: [u8], gap: [u8]) {
  require scheme.is_word(word), every c in gap { c.is_space() }
  claim (text + [' ', ' '] + word + gap).word_list() == text.word_list() + [word]

  prove (word + gap).word_start(0) == 0 and (word + gap).word_end(1) == word.size
  prove gap.word_start(0) == gap.size
  prove (word + gap).word_list() == [word]

  space_splits_words([], word + gap)
  space_splits_words(text, [' '] + word + gap)
}

proof fn space_splits_words(before: [u8], after: [u8]) {
  decreases before.size
  claim (before + [' '] + after).word_list() == before.word_list() + after.word_list()

  whole = before + [' '] + after
  start = before.word_start(0)
  if start < before.size {
    end = before.word_end(start + 1)
    prove whole.word_start(0) == start
    prove whole.word_end(start + 1) == end
    prove whole[end..] == before[end..] + [' '] + after
    space_splits_words(before[end..], after)
  } else {
    skipped = before.size + 1
    first = after.word_start(0)
    prove whole.word_start(0) == skipped + first
    if first < after.size {
      end = after.word_end(first + 1)
      prove whole.word_end(skipped + first + 1) == skipped + end
      prove whole[skipped + end..] == after[end..]
    }
  }
}
