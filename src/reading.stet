// Turns a written sentence into the words that the voice says.
import unicode
import ./characters {
  WrittenWord, can_precede_minus, can_precede_point, is_dash_or_slash, is_letter_or_mark, is_pause,
  is_sign_of_number, is_unread_number, starts_with_digit,
}
import ./language { Language }
import ./numbers { Number }

// A part of a written word. For example, "(6/60)" has five.
type Piece =
  | letters(Text)
  | number(Number)
  | ordinal(words: Text)
  | sign(Text, words: Text)
  | separator(Text)    // an unspoken sign in a date or a code
  | punctuation(Text)  // any other unspoken sign, as it was typed

pub type Mode = words | spelling

// A sentence's reading so far. `number_end` is where a number's words end, if nothing has been
// spoken since.
type Reading { spoken: Text = "", number_end: Size? = none }

pub fn read_aloud(sentence: Str, language: Language, mode: Mode = :words) -> Text {
  var reading = Reading {}
  for word in unicode.words(sentence) {
    if not reading.spoken.is_empty() {
      // Without a comma, spelled words would run together.
      needs_comma = mode is :spelling and not reading.spoken.ends_with(",")
      reading.spoken.add(if needs_comma { ", " } else { " " })
    }

    reading.add_word(word, language, mode)
  }

  reading.spoken
}

// A word that has nothing to put into words is spoken as it's written. Dividing it would make two
// words of "Don't" or "left-hand".
fn Reading.add_word(edit self, word: Str, language: Language, mode: Mode) {
  pieces = split_pieces(WrittenWord(word), language, mode)
  if mode is :words and pieces.all(piece => piece is :letters(_) | :punctuation(_)) {
    @spoken.add(word)
    if pieces.any(piece => piece is :letters(_)) { @number_end = none }
  } else {
    @add_pieces(pieces, language, mode)
  }
}

// A space divides each spoken piece from the one before, so "B12" is "B twelve". Punctuation gets
// no space of its own, or it would be a word, and take the voice's time.
fn Reading.add_pieces(edit self, pieces: [Piece], language: Language, mode: Mode) {
  var has_spoken_piece = false
  for at, piece in pieces {
    words: Text = match piece {
      :letters(text) if mode is :spelling => spell(text, language)
      :number(number) if mode is :spelling => number.digit_words(language)
      :letters(text) | :ordinal(text) | :sign(_, text) => text
      :number(number) => number.words(language)
      :separator(mark) => {
        @spoken.add(if pieces[..at] is [.., :letters(_)] { mark } else { "," })
        continue
      }
      :punctuation(mark) => {
        @spoken.add(mark)
        if is_unread_number(mark) { has_spoken_piece = true }  // As in "½ to three".
        continue
      }
    }

    if has_spoken_piece { @spoken.add(" ") }

    // The "point" of the last number in 15.01.27 already divides it from the one before.
    if piece is :number(_) | :ordinal(_) and pieces[..at] is not [.., :number(_)] {
      @keep_numbers_apart()
    }

    @spoken.add(words)
    @number_end = if piece is :number(_) { @spoken.size } else { none }
    has_spoken_piece = true
  }
}

// Without a pause before this number, "100 (5)" would be heard as 105. The comma goes before a
// space, where it makes no word of its own.
fn Reading.keep_numbers_apart(edit self) {
  end = @number_end else return
  if @spoken[end..].char_list().any(is_pause) { return }
  space = end + (@spoken[end..].find(' ') else panic("a space comes before a number's words"))
  if not @spoken[..space].ends_with(",") { @spoken.insert(space, ",") }
}

// An Indian script is spelled by its syllables, since a vowel sign can't be said alone.
fn spell(letters: Str, language: Language) -> Text {
  capitals = unicode.upper(letters)
  unicode.graphemes(capitals).map(letter => name_letter(letter, language)).join(" ")
}

fn name_letter(letter: Str, language: Language) -> Text { language.letters.get(letter) else letter }

fn split_pieces(word: WrittenWord, language: Language, mode: Mode) -> List<Piece> {
  var pieces = List<Piece>(), at = 0
  while at < word.meant.size {
    (piece, after) = next_piece(word, at, pieces, language, mode)
    pieces.push(piece)
    at = word.meant.size - after.size
  }

  pieces
}

// Returns the piece that begins at this place in a word, and the text after it.
fn next_piece(
  word: WrittenWord,
  at: Size,
  before: [Piece],
  language: Language,
  mode: Mode,
) -> (Piece, Str) {
  from word

  text = word.meant[at..]
  is_in_list = before is [.., :number(_), :punctuation(",")]
  if has_number_at(word.meant, at)
      and numbers.split_number(text, is_in_list) is some((number, rest)) {
    if mode is :spelling { return (:number(number), rest) }
    (_, after_ending) = unicode.split_prefix_where(rest, is_letter_or_mark)
    with_ending = unicode.lower(text[..text.size - after_ending.size])
    ordinal = language.ordinals.get(with_ending) else return (:number(number), rest)
    return (:ordinal(ordinal), after_ending)
  }

  (letters, after_letters) = unicode.split_prefix_where(text, is_letter_or_mark)
  if not letters.is_empty() { return (:letters(letters), after_letters) }

  (_, size) = text.bytes.decode_char(0) else panic("the text is empty")
  (sign, after_sign) = (text[..size], text[size..])
  if is_separator(sign, before, after_sign) { return (:separator(sign), after_sign) }
  name = name_sign(sign, word.meant[..at], before, has_number_at(word.meant, at + size), language)
    else return (:punctuation(word.typed[at..at + size]), after_sign)
  (:sign(sign, name), after_sign)
}

// A date or a code has the same sign on both sides of a number, with a letter or a digit before the
// first and a digit after the second, as in 15-01-2027 and P-017-2.
fn is_separator(sign: Str, before: [Piece], after: Str) -> Bool {
  if not sign.char_list().all(is_dash_or_slash) { return false }
  is_second = before is [.., :separator(first), :number(_)] and first == sign
  if is_second and starts_with_digit(after) { return true }

  before is [.., :letters(_) | :number(_) | :ordinal(_)]
    and numbers.split_number(after) is some((_, after_number))
    and after_number.strip_prefix(sign) is some(after_second)
    and starts_with_digit(after_second)
}

fn has_number_at(word: Str, at: Size) -> Bool {
  after_dot = word[at..].strip_prefix(".") else return starts_with_digit(word[at..])
  starts_with_digit(after_dot) and can_precede_point(word[..at])
}

// What a sign is called depends on its neighbors, as with the hyphens in "-2", "2-3" and "B-2".
fn name_sign(
  sign: Str,
  text_before: Str,
  before: [Piece],
  precedes_number: Bool,
  language: Language,
) -> Text? {
  if sign == "−" { return language.minus }
  if precedes_number {
    if ends_with_number(before) {
      if language.between_numbers.get(sign) is some(name) { return name }
    } else if sign is "-" | "–" and not ends_with_ordinals_dot(text_before, before) {
      is_last_named = before is [.., :sign(_, _)]
      if can_precede_minus(text_before, is_last_named) { return language.minus }
    }
  }

  language.symbols.get(sign)
}

// A number goes on through its signs, as in 10% or 2½°, whether or not the table names them.
fn ends_with_number(pieces: [Piece]) -> Bool {
  for _, piece in reverse pieces {
    :sign(mark, _) | :punctuation(mark) = piece else return piece is :number(_) | :ordinal(_)
    if is_unread_number(mark) { return true }
    if not mark.char_list().all(is_sign_of_number) { return false }
  }

  false
}

// It counts as a letter's dot, even if the table has an ordinal with no letters.
fn ends_with_ordinals_dot(text: Str, pieces: [Piece]) -> Bool {
  pieces is [.., :ordinal(_), _] and text.ends_with(".")
}
