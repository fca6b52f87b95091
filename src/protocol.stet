// Parses the lines that station programs send.

const max_name_size = 64

pub type Command = | hello(station: Text)

pub fn parse_command(line: [u8]) -> Command? {
  match (try line.utf8()).words().list() {
    ["HELLO", station] if is_station_name(station) => :hello(station)
    else => none
  }
}

fn is_station_name(name: Str) -> Bool {
  name.size <= max_name_size and name.bytes.all(byte => byte is 'a'..='z' | '0'..='9' | '-' | '_')
}
