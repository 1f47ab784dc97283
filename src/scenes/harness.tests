// What the scenes in this folder share. A scene runs the real main on a simulated network, disk and
// clock.
import server/scenarios { close, move_clock, start, write_bytes }
import ../iblt { Table, table_of, TableSize }
import ../ids { Id }
import ../main

pub const auditor = "ann"

pub fn token(name: Str) -> Text { "{name}-0123456789abcdef" }

fn settings_for(chain: Str) -> List<Text> {
  system_tokens = chain.split(',').map(name => "{name}:{token(name)}").join(",")
  [
    "serve",
    "--listen",
    "127.0.0.1:8090",
    "--chain",
    chain,
    "SYSTEM_TOKENS={system_tokens}",
    "AUDITOR_TOKENS={auditor}:{token(auditor)}",
  ]
}

// Starts the server at 12:30 on the day that the tests' tables are from.
pub fn with_server(chain: Str = "branch,core,ledger", scenario: fn()) {
  scenarios.run(main.main, settings: settings_for(chain).map(setting => setting[..]), () => {
    move_clock(Moment.from_seconds(1_772_454_600) - Clock.now())
    scenario()
  })
}

pub fn restart_with(chain: Str) { start(settings_for(chain)) }

pub fn without_server(scenario: fn()) { scenarios.run(main.main, autostart: false, scenario) }

// ## Hours

// The tests write T02 for 2026-03-02T02:00Z, and so on, in requests and replies alike.
const test_day = "2026-03-02"

pub fn short_hour(number: Int) -> Text { "T{number.zero_pad(2)}" }

fn is_short_hour(word: Str) -> Bool { word.size == 3 and word[0] == 'T' and word[1].is_digit() }

pub fn in_full(line: Str) -> Text {
  map_words(line, word => if is_short_hour(word) { "{test_day}{word}:00Z" } else { Text(word) })
}

pub fn in_short(line: Str) -> Text {
  map_words(line, word => {
    expect not is_short_hour(word)  // The server has to write its hours in full.
    hour = word.strip_prefix(test_day)?.strip_suffix(":00Z") else word
    Text(if is_short_hour(hour) { hour } else { word })
  })
}

// What follows an equals sign counts as a word too.
fn map_words(line: Str, change: fn(Str) -> Text) -> Text {
  line.split(' ').map(word => word.split('=').map(change).join("=")).join(" ")
}

// ## Requests

pub fn request_line(line: Str) -> List<u8> { concat([in_full(line), "\n"]) }

// Sends bytes on the named connection, and returns the lines that come back, if there are any.
pub fn send(connection: Str, bytes: [u8]) -> List<Text> {
  reply = write_bytes(connection, bytes, 10s).bytes().utf8_lossy()
  if reply.is_empty() { return [] }
  reply.trim_suffix("\n").split('\n').map(line => in_short(line))
}

// Signs in on a new connection, as the auditor or a system, and returns the reply to one request.
pub fn send_as(caller: Str, request: [u8]) -> List<Text> {
  connection = "{caller}-{Random.below(1 << 40)}"
  _ = send(connection, "{if caller == auditor { "AUDITOR" } else { "SYSTEM" }} {token(caller)}\n")
  reply = send(connection, request)
  close(connection)
  reply
}

pub fn ask(line: Str, caller: Str = auditor) -> List<Text> { send_as(caller, request_line(line)) }

// ## Tables

// The cells go with whichever hour the request's line names.
pub fn request_for(system: Str, hour: Str, table: Table) -> List<u8> {
  request_line("TABLE {system} {hour} {table.cells.size}") + table.encode()
}

pub fn table_request(system: Str, hour: Str, entries: [Id], size: TableSize = 64) -> List<u8> {
  request_for(system, hour, table_of(size, entries))
}

// A table of 16 cells, in which every word is the same.
pub fn filled_table(system: Str, hour: Str, word: u64) -> List<u8> {
  words = List.filled(16 * 7, word).flat_map(it => it.be_bytes())
  request_line("TABLE {system} {hour} 16") + words
}

pub fn upload(system: Str, hour: Str, entries: [Id], size: TableSize = 64) {
  expect send_as(system, table_request(system, hour, entries, size)) == ["OK"]
}

// Uploads the hours from T00 to T09, but for those in `except`. An hour that isn't given is empty.
pub fn upload_hours(system: Str, entries: [(Str, List<Id>)], except: [Str] = []) {
  for number in 0..=9 {
    hour = short_hour(number)
    if except.has(hour) { continue }
    upload(system, hour, entries.filter(it => it.0 == hour).flat_map(it => it.1), 1_024)
  }
}
