// Parses the lines that station programs send.

const max_name_size = 64

pub data Hello { station: Text, languages: List<Text>, rate: Int }

pub type Command = languages | hello(Hello) | quit

pub fn parse_command(line: [u8]) -> Command? {
  match (try line.utf8()).words().list() {
    ["LANGUAGES"] => :languages
    ["HELLO", station, languages, rate] => :hello(try parse_hello(station, languages, rate))
    ["QUIT"] => :quit
    else => none
  }
}

fn parse_hello(station: Str, languages: Str, rate_text: Str) -> Hello? {
  rate = try rate_text.to_int()
  if rate <= 0 or not is_station_name(station) { return none }
  Hello { station, languages: languages.split(',').map(tag => copy tag), rate }
}

fn is_station_name(name: Str) -> Bool {
  name.size <= max_name_size and name.bytes.all(byte => byte is 'a'..='z' | '0'..='9' | '-' | '_')
}
