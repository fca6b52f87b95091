// The word tables that come with the server, for tests.
import json
import ./language { Language }

pub const words_json: Str = embed "../words.json"

fn read_table(tag: Str) -> Language {
  tables = json.try_decode<Map<Text, Language>>(words_json) else panic("words.json is invalid")
  tables.get(tag) else panic("words.json lacks a language")
}

pub const english: Language = read_table("en")
pub const hindi: Language = read_table("hi")
