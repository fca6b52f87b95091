// Prepares a message for the voice, in the way that its sender wants it spoken.
import ./characters
import ./language { Languages }
import ./reading
import ./sentences

const slowest_rate = 60
const fastest_rate = 300

// In words a minute.
pub type Rate = Int where slowest_rate <= it <= fastest_rate

// Returns the nearest rate that the voice has.
pub fn negotiate_rate(wanted: Int) -> Rate { wanted.clamp(slowest_rate, fastest_rate) }

// `language` is the tag of a word table.
pub data Style { language: Text, rate: Rate, mode: reading.Mode = :words }

// One sentence, ready to be spoken at any rate.
pub data Utterance { words: Text, word_count: u32 } where word_count > 0

pub fn prepare(text: Str, style: Style, languages: Languages) -> List<Utterance> {
  words_table = languages.get(style.language) else panic("the language was negotiated")
  sentences.split(characters.as_seen(text), words_table).map(sentence => {
    words = reading.read_aloud(sentence, words_table, style.mode)
    Utterance { words, word_count: u32(words.words().count()) }
  })
}

pub fn Utterance.duration_ms(self, rate: Rate) -> Int { (Int(@word_count) * 60_000).ceil_div(rate) }

// Returns the words that the voice has finished after this long. Each takes the same time.
pub fn Utterance.words_within(self, elapsed_ms: Int, rate: Rate) -> Text {
  words = @words.words().list()
  words.first_items(words.size * elapsed_ms / @duration_ms(rate)).join(" ")
}
