// Parses a line into a request. README.md lists the commands.
import ./names { Name }
import ./rejection { Rejection }
import ./surface { Length }

pub type Request = add_tunnel(name: Name, length: Length) | list_tunnels

table Command | usage: Str {
  tunnel      | "TUNNEL name length"
  tunnels     | "TUNNELS"
}

pub fn parse_request(line: [u8]) -> Request {
  text = line.utf8_lossy()
  words = text.words().list()
  command = parse_command(words) else fail Rejection(:unknown, "there's no such command")
  match (command, words[1..]) {
    (:tunnel, [name, length]) => :add_tunnel(parse_name(name), parse_length(length))
    (:tunnels, []) => :list_tunnels
    else => fail Rejection(:bad, "usage: {command.usage}")
  }
}

fn parse_command(words: [Str]) -> Command? {
  first = try words.first()
  Command.all.first_where(command => command.name.upper_ascii() == first)
}

fn parse_name(word: Str) -> Name {
  Name.of(word) else fail Rejection(:bad, "a name has 1 to 64 of a-z, 0-9 and -")
}

fn parse_length(word: Str) -> Length {
  if word.parse_digits(10) is some(number) and Length.of(number) is some(length) { return length }
  fail Rejection(:bad, "a length is 1 to {surface.max_distance} cm")
}
