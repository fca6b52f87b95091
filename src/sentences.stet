// Splits a message into sentences.
import unicode
import ./characters {
  WrittenWord, can_precede_point, can_trail_stop, is_capital, is_danda, is_quote_or_bracket,
  is_stop,
}
import ./language { Language }

// A sentence ends at a stop or a blank line.
pub fn split(text: Str, language: Language) -> List<Text> {
  var sentences = List<Text>()
  spaced = space_dandas(text)
  for words in words_by_paragraph(spaced) {
    var is_open = false, is_abbreviated = false
    for at, word in words {
      if sentences.is_empty() or not (is_open or is_stray_stop(word)) {
        sentences.push(word)
        is_open = true
      } else {
        sentences[sentences.size - 1].add(if is_stray_stop(word) { word } else { " {word}" })
      }

      // An initial counts only after an abbreviation or another such initial, as in Dr. A. K. Rao.
      bare = WrittenWord(unquoted(word))
      is_abbreviated =
        bare.is_in(language.abbreviations) or (is_abbreviated and is_initial(bare.meant, language))
      if not is_abbreviated and ends_sentence(bare, words.get(at + 1), language) { is_open = false }
    }
  }

  sentences
}

// A single line break is only a space, since a program may wrap its text anywhere.
fn words_by_paragraph(text: Str) -> List<List<Str>> {
  var paragraphs: List<List<Str>> = [[]]
  for line in text.split('\n') {
    // A word of zero-width characters would take the voice's time, and say nothing.
    words = unicode.words(line).filter(word => not word.is_blank())
    if words.is_empty() {
      paragraphs.push([])
    } else {
      paragraphs[paragraphs.size - 1].append(words)
    }
  }

  paragraphs
}

// Unlike a dot, a danda ends a sentence even if no space follows it.
fn space_dandas(text: Str) -> Text {
  chars = text.char_list()
  var spaced = "", follows_danda = false
  for at, c in chars {
    if follows_danda and not is_closing_mark(spaced, c, chars.get(at + 1)) {
      if begins_word(chars[at..]) { spaced.add(" ") }
      follows_danda = false
    }

    spaced.push_char(c)
    if is_danda(c) { follows_danda = true }
  }

  spaced
}

// Whether this character belongs to the sentence before it. The point of .5 doesn't.
fn is_closing_mark(before: Str, c: Char, next: Char?) -> Bool {
  is_point =
    c == '.' and next is some(digit) and unicode.is_digit(digit) and can_precede_point(before)
  can_trail_stop(c) and not is_point
}

// Whether a letter or a digit comes before the next space or danda.
fn begins_word(chars: [Char]) -> Bool {
  for c in chars {
    if c.is_space() or is_danda(c) { return false }
    if unicode.is_letter(c) or unicode.is_digit(c) { return true }
  }

  false
}

fn ends_sentence(word: WrittenWord, next_word: Str?, language: Language) -> Bool {
  if word.meant.char_list().any(is_danda) { return true }
  if word.meant.ends_with(".")
      and next_word is some(next)
      and unquoted(next).char_list() is [first, ..] {
    if unicode.category(first) is :lowercase_letter { return false }
    if unicode.is_digit(first) and word.is_in(language.before_numbers) { return false }
  }

  word.meant.char_list().last() is some(last) and is_stop(last)
}

// Keyboards differ in whether a letter such as É or ज़ is one character or two.
fn is_initial(word: Str, language: Language) -> Bool {
  letter = word.strip_suffix(".") else return false
  composed = unicode.nfc(letter)
  is_capital(composed) or language.letters.any((_, name) => unicode.nfc(name) == composed)
}

fn unquoted(word: Str) -> Str { unicode.trim_where(word, is_quote_or_bracket) }

// Hindi is often typed with a space before the danda.
fn is_stray_stop(word: Str) -> Bool { word.char_list().all(is_stop) }
