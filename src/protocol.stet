// Parses a line into a request. README.md lists the commands.
import ./refusal { Refusal }
import ./units { Name, Station }

pub type Request = add_pile(name: Name, length: Station) | query(Query)

// A request that changes nothing.
pub type Query = | piles

pub fn parse(line: [u8]) -> Request {
  text = line.utf8() else fail Refusal(:unknown, "that isn't UTF-8 text")
  match text.words().list()[..] {
    ["PILE", name, length] => :add_pile(parse_name(name), parse_station(length))
    ["PILES"] => :query(:piles)
    [command, ..] if usage(command) is some(form) => fail Refusal(:bad, "usage: {form}")
    else => fail Refusal(:unknown, "that isn't a command")
  }
}

table usage(command: Str) -> Str? {
  "PILE"  => "PILE name stations"
  "PILES" => "PILES"
  else    => none
}

fn parse_name(word: Str) -> Name {
  Name.of(word) else fail Refusal(:bad, "a name is 1 to 32 of a-z, 0-9, - and _")
}

fn parse_station(word: Str) -> Station {
  if word.parse_digits(10) is some(number) and Station.of(number) is some(station) {
    return station
  }

  fail Refusal(:bad, "a station is a number from 1 to {units.max_stations}")
}
