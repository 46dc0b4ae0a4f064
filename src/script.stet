// Reads a script, which has one step on each line.
import settings
import ./network { Percent }
import ./servers { Server }
import ./steps { Content, Step, Target }

pub table Problem  | message: LogLine {
  unknown_step     | "expected put, send, get, crash, restart, replace, split, heal, noise, elect or wait"
  bad_update       | "expected a tile's name, and then a size such as 4MB or a \"text\" in quotes"
  bad_name         | "expected one tile's name, made of letters, digits and _ - . /"
  bad_targets      | "expected one or more of A, B, C, D, E, leader and all"
  bad_server       | "expected one of A, B, C, D and E"
  bad_percent      | "expected a percentage from 0% to 100%"
  bad_time         | "expected a time such as 20ms or 3s"
  unexpected_words | "expected nothing more"
}

pub data ScriptError { line_number: Int, problem: Problem }

pub fn parse(script: Str) -> List<Step> {
  var steps = List<Step>()
  for index, line in script.lines() {
    if line.is_blank() or line.trim().starts_with("#") { continue }
    step = parse_step(line) catch problem { fail ScriptError { line_number: index + 1, problem } }
    steps.push(step)
  }

  steps
}

fn parse_step(line: Str) -> Step {
  (verb, rest) = first_word(line)
  match verb {
    "put" | "send" => {
      (name, description) = first_word(rest)
      content = parse_content(description) else fail Problem.bad_update
      if verb == "put" { :put(parse_name(name), content) } else { :send(parse_name(name), content) }
    }
    "get" => parse_get(rest)
    "crash" => :crash(parse_targets(rest))
    "restart" => :restart(parse_targets(rest))
    "replace" => :replace(parse_targets(rest))
    "split" => :split(parse_targets(rest))
    "heal" => if rest.is_empty() { :heal } else { fail Problem.unexpected_words }
    "noise" => :noise(parse_percent(rest) else fail Problem.bad_percent)
    "elect" => :elect(parse_server(rest) else fail Problem.bad_server)
    "wait" => :wait(parse_ms(rest) else fail Problem.bad_time)
    else => fail Problem.unknown_step
  }
}

fn parse_get(text: Str) -> Step {
  (name, rest) = first_word(text)
  ("from", server) = first_word(rest) else return :plain_read(parse_name(text))
  :named_read(parse_name(name), parse_server(server) else fail Problem.bad_server)
}

const spaces = ascii_set(" \t")

const name_bytes =
  ascii_set_where(c => c is 'a'..='z' | 'A'..='Z' | '0'..='9' | '_' | '-' | '.' | '/')

// Returns the first word and the rest, with no spaces around either.
fn first_word(text: Str) -> (Str, Str) {
  trimmed = text.trim()
  end = trimmed.find_in(spaces) else trimmed.size
  (trimmed[..end], trimmed[end..].trim())
}

fn parse_name(word: Str) -> Text {
  if word.is_empty() or word.skip(0, name_bytes) < word.size { fail Problem.bad_name }
  word
}

fn parse_content(text: Str) -> Content? {
  if text.strip_prefix("\"") is some(rest) { return :text(try rest.strip_suffix("\"")) }
  :generated(try parse_size(text))
}

// 4MB is 4,000,000 bytes, and 4MiB is 4,194,304.
pub fn parse_size(text: Str) -> Size? { Size.of(try settings.SizeBase.decimal.parse_size(text)) }

fn parse_server(word: Str) -> Server? {
  Server.all.first_where(server => server.letter.equals_no_case_ascii(word))
}

fn parse_targets(text: Str) -> List<Target> {
  if text.is_empty() { fail Problem.bad_targets }
  text.words().map(word => match word {
    "leader" => Target.leader
    "all" => :all
    else => :server(parse_server(word) else fail Problem.bad_targets)
  })
}

fn parse_percent(word: Str) -> Percent? {
  Percent.of(try (try word.strip_suffix("%")).parse_digits(10))
}

fn parse_ms(word: Str) -> Size? {
  if word.strip_suffix("ms") is some(ms) { return Size.of(try ms.parse_digits(10)) }
  seconds = try (try word.strip_suffix("s")).parse_digits(10)
  Size.of(try seconds.checked_mul(1000))
}
