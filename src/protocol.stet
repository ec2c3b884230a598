// Parses a line into a request. README.md describes the protocol.
import system
import ./device { Limits, FileLimit, Forbidden, NameLimit, PathLimit }
import ./pick
import ./refusal { Refusal }

pub type Offset = Int where it >= 0

pub type Request =
  | new(Limits)
  | open(token: Text)
  | pick(pick.Options)
  | list(offset: Offset)
  | read(hash: Text, offset: Offset, path: Text)

pub fn parse(line: [u8]) -> Request fails Refusal {
  text = line.utf8() else fail Refusal.unknown
  (command, rest) = text.cut(' ')
  arguments = rest else ""
  request: Request? = match command {
    "NEW" => parse_new(arguments)
    "OPEN" => :open(arguments)
    "PICK" => parse_pick(arguments)
    "LIST" => parse_size(arguments).map(offset => Request.list(offset))
    "READ" => parse_read(arguments)
    else => fail Refusal.unknown
  }

  request else fail Refusal.bad
}

// A limit that's misspelled or repeated is refused, since the names that come of ignoring it would
// be permanent.
fn parse_new(arguments: Str) -> Request? {
  var limits = Limits {}, seen = Set<Text>()
  for word in arguments.words() {
    (name, value) = word.cut('=')
    if not seen.add(name) { return none }
    match (name, value) {
      ("ignore-case", none) => limits.ignores_case = true
      ("ascii", none) => limits.is_ascii_only = true
      ("forbid", some(characters)) =>
        limits.forbidden = try Forbidden.of(try characters.percent_decode())
      ("max-name", some(size)) =>
        limits.max_name = try NameLimit.of(min(try parse_size(size), device.max_name_size))
      ("max-path", some(size)) =>
        limits.max_path = try PathLimit.of(min(try parse_size(size), device.max_path_size))
      ("max-file", some(size)) => limits.max_file = try FileLimit.of(try parse_size(size))
      else => return none
    }
  }

  :new(limits)
}

fn parse_pick(arguments: Str) -> Request? {
  var options = pick.Options {}, seen = Set<Text>()
  for word in arguments.words() {
    (name, value) = word.cut('=')
    if name is not ("path" | "skip") and not seen.add(name) { return none }
    match (name, value) {
      ("path", some(prefix)) => options.wants.prefixes.push(try prefix.bytes.percent_decode())
      ("skip", some(prefix)) => options.wants.skips.push(try prefix.bytes.percent_decode())
      ("room", some(size)) => options.room = try parse_size(size)
      ("block", some(size)) => options.block = try pick.Block.of(try parse_size(size))
      ("backward", none) => options.wants.is_backward = true
      ("from", some(path)) =>
        options.wants.from = system.decode_file_name(try path.bytes.percent_decode())
      else => return none
    }
  }

  :pick(options)
}

// The path comes last, since it may have spaces.
fn parse_read(arguments: Str) -> Request? {
  (hash, rest) = arguments.cut(' ')
  (offset, path) = (try rest).cut(' ')
  :read(hash, try parse_size(offset), try path)
}

fn parse_size(digits: Str) -> Offset? { Offset.of(try digits.to_u64()) }
