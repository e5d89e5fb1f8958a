// How an ending follows a text as it's cut and joined.
part of endings

proof fn ending_begins_earlier(text: [u8], earlier: Int, at: Int, word: [u8]) {
  require 0 <= earlier <= at, ends_in(text, at, word), is_wordless(text[earlier..at])
  claim ends_in(text, earlier, word)

  cut = text.size - word.size
  wording.wordless_join(text[earlier..at], text[at..cut])
}

proof fn ending_stays_last(head: [u8], text: [u8], at: Int, word: [u8]) {
  claim if ends_in(text, at, word) { ends_in(head + text, head.size + at, word) }
}

proof fn stem_is_kept(kept: [Run], head: [Run], tail: [Run], stem: [u8], added: [u8]) {
  require text_in(tail).starts_with(stem)
  require is_wordless(text_in(tail)[stem.size..])
    or layout.ends_in_conjunction(text_in(tail), stem.size)
  require text_in(kept) == text_in(head) + stem + added, fixed_in(kept) == fixed_in(head + tail)
  claim layout.keeps_stem(kept, head + tail, text_in(head).size + stem.size)
}
