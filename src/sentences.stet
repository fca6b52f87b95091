// Splits a message into sentences.
import unicode
import ./language { Language }

// A sentence ends at a stop or a blank line. A single line break is only a space, since a program
// may wrap its text anywhere.
pub fn split(text: Str, language: Language) -> List<Text> {
  var sentences = List<Text>(), is_open = false
  for line in space_dandas(text).split('\n') {
    // A word of zero-width characters would take the voice's time, and say nothing.
    words = unicode.words(line).filter(word => not word.is_blank())
    if words.is_empty() { is_open = false }
    for word in words {
      if sentences.is_empty() or not (is_open or is_stray_stop(word)) {
        sentences.push(word)
      } else {
        sentences[sentences.size - 1].add(if is_stray_stop(word) { word } else { " {word}" })
      }

      is_open = not ends_sentence(word, language.abbreviations)
    }
  }

  sentences
}

// Unlike a dot, a danda ends a sentence even if no space follows it.
fn space_dandas(text: Str) -> Text {
  var spaced = "", follows_danda = false
  for c in text.chars {
    if follows_danda and (unicode.is_letter(c) or unicode.is_digit(c)) { spaced.add(" ") }
    spaced.push_char(c)
    follows_danda = is_danda(c)
  }

  spaced
}

fn ends_sentence(word: Str, abbreviations: [Text]) -> Bool {
  bare = unicode.trim_where(word, is_quote_or_bracket)
  bare.char_list().last() is some(last)
    and is_stop(last)
    and not abbreviations.any(abbreviation => abbreviation == bare)
}

// Hindi is often typed with a space before the danda.
fn is_stray_stop(word: Str) -> Bool { word.char_list().all(is_stop) }

fn is_stop(c: Char) -> Bool { c is '.' | '!' | '?' | '۔' | '؟' or is_danda(c) }

fn is_danda(c: Char) -> Bool { c is '।' | '॥' }

fn is_quote_or_bracket(c: Char) -> Bool {
  c is '"' | '\'' | '“' | '”' | '‘' | '’' | '(' | ')' | '[' | ']'
}
