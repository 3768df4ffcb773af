// Facts about words and the spaces between them, for the proofs that a page reads back.

// Printable ASCII, other than a space or a capital.
pub spec fn is_plain(c: u8) -> Bool { '!' <= c <= '~' and not 'A' <= c <= 'Z' }

pub spec fn is_word(word: [u8]) -> Bool {
  word.size > 0 and every c in word { is_plain(c) }
}

// Some words, with single spaces between them.
pub spec fn is_tidy(text: [u8]) -> Bool {
  text.size > 0
    and is_plain(text[0])
    and is_plain(text[text.size - 1])
    and every at in 1..text.size {
      is_plain(text[at]) or (text[at] == ' ' and is_plain(text[at - 1]))
    }
}

pub proof fn tidy_texts_join(a: [u8], b: [u8]) {
  require is_tidy(a), is_tidy(b)
  claim is_tidy(a + " " + b)
}

pub proof fn one_word(word: [u8]) {
  require is_word(word)
  claim word.word_list() == [word] and is_tidy(word)
}

pub proof fn words_split(a: [u8], b: [u8]) {
  decreases a.size
  claim (a + " " + b).word_list() == a.word_list() + b.word_list()

  spec start = a.word_start(0)
  if start < a.size { words_split(a[a.word_end(start + 1)..], b) }
}

pub proof fn spaces_are_skipped(spaces: [u8], text: [u8]) {
  require every c in spaces { c.is_space() }
  claim (spaces + text).word_list() == text.word_list()
}

pub proof fn joined_words_split(words: [[u8]]) {
  require words.size > 0, every word in words { is_word(word) }
  claim words.join(" ").word_list() == words and is_tidy(words.join(" "))

  spec earlier = words[..words.size - 1]
  if words.size > 1 { joined_words_split(earlier) }
}

pub proof fn tidy_words_rejoin(text: [u8]) {
  require is_tidy(text)
  decreases text.size
  claim text.word_list().size > 0 and text.word_list().join(" ") == text

  if text.find_last(' ') is some(at) {
    prove text == text[..at] + " " + text[at + 1..]
    tidy_words_rejoin(text[..at])
    one_word(text[at + 1..])
  }
}
