// Parses the lines that station programs send.
import unicode
import ./trial { Length, Milestone }
import ./voice { Hold, Kind }

const max_name_size = 64
const max_wait_ms = 600_000

pub data Hello { station: Text, languages: List<Text>, rate: Int }

pub data TrialWait { milestone: Milestone, number: Int, limit: Duration }

// A command that takes one line, and that a station answers at once in one line.
pub type Request =
  | hold(Hold, is_on: Bool)
  | repeat
  | rate(wanted: Int)
  | trial(Length)
  | finish(number: Int)
  | spell(is_on: Bool)
  | close
  | status

pub type Command =
  | languages
  | hello(Hello)
  | message(Kind)  // The lines of its text come next.
  | request(Request)
  | transcript(first: Size?)
  | wait
  | wait_for_trial(TrialWait)
  | quit

pub fn parse_command(line: [u8]) -> Command? {
  match (try line.utf8()).words().list() {
    ["LANGUAGES"] => :languages
    ["HELLO", station, languages, rate] => :hello(try parse_hello(station, languages, rate))
    ["INSTRUCTION"] => :message(:instruction)
    ["PROGRESS"] => :message(:progress)
    ["URGENT"] => :message(:urgent)
    ["PAUSE"] => :request(:hold(:pause, true))
    ["RESUME"] => :request(:hold(:pause, false))
    ["SILENCE", switch] => :request(:hold(:silence, try parse_switch(switch)))
    ["REPEAT"] => :request(:repeat)
    ["RATE", wanted] => :request(:rate(try parse_positive(wanted)))
    ["TRIAL", ms] => :request(:trial(try Length.of(try ms.to_int())))
    ["FINISH", number] => :request(:finish(try parse_positive(number)))
    ["SPELL", switch] => :request(:spell(try parse_switch(switch)))
    ["TRANSCRIPT"] => :transcript(none)
    ["TRANSCRIPT", first] => :transcript(try parse_positive(first))
    ["STATUS"] => :request(:status)
    ["CLOSE"] => :request(:close)
    ["WAIT"] => :wait
    ["WAIT", "BEGIN", number, limit] => :wait_for_trial(try parse_wait(:begin, number, limit))
    ["WAIT", "END", number, limit] => :wait_for_trial(try parse_wait(:end, number, limit))
    ["QUIT"] => :quit
    else => none
  }
}

fn parse_hello(station: Str, languages: Str, rate_text: Str) -> Hello? {
  rate = try parse_positive(rate_text)
  if not is_station_name(station) { return none }
  Hello { station, languages: languages.split(',').map(tag => copy tag), rate }
}

fn parse_wait(milestone: Milestone, number: Str, limit: Str) -> TrialWait? {
  ms = try limit.to_int()
  if ms < 0 or ms > max_wait_ms { return none }
  TrialWait { milestone, number: try parse_positive(number), limit: Duration.from_ms(ms) }
}

table parse_switch(word: Str) -> Bool? {
  "ON"  => true
  "OFF" => false
  else  => none
}

fn parse_positive(text: Str) -> Size? {
  number = try text.to_int()
  if number > 0 { Size.of(number) } else { none }
}

fn is_station_name(name: Str) -> Bool {
  name.size <= max_name_size and name.bytes.all(byte => byte is 'a'..='z' | '0'..='9' | '-' | '_')
}

// A control character could forge or hide a line of the transcript.
pub fn parse_text(bytes: [u8]) -> Text? {
  text = try bytes.utf8()
  for c in text.chars {
    if unicode.category(c) is :control and c is not '\n' | '\t' { return none }
  }

  text.trim_prefix("\u{feff}")  // Text that comes from a file may begin with a byte order mark.
}
