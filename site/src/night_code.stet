// A diary as text, for a link and for the browser's storage. Links that have been sent rely on
// every character.
//
// It's "STORM-NUMBER-ENTRIES.CHECKSUM". An entry begins with a z for each whole nap in its gap. Two
// digits in base 62 then give its move's number and the rest of the gap. They have room for only a
// few numbers, so a higher one is written as `first_long`, and a third digit says how much to add.
import codec
import crc
import ./choice { NightNumber }
import ./diary { ClickErrand, Diary, Entry, Move }
import ./roof { Bay }
import ./tempo { night_ms }
import ./weather { Weather }

const base = 62
const nap_ms = 10 * base
const first_long = 5

// Each bay has a number for a click with each errand, and one for a click with none.
const first_click = 5
const clicks_per_bay = 4

// These sizes are in characters. An entry's leaves out its naps.
const longest_entry = 3
const longest_heading = "downpour-999999-".size
const seal_size = ".00000000".size

// The heading, the seal and a whole night's 278 naps.
const most_besides_entries = 303

pub fn write(diary: Diary) -> Text {
  // With 400 entries that's 1,503 characters at most.
  claim if diary.entries.sum(entry => entry.gap_ms) <= night_ms {
    result.size <= most_besides_entries + longest_entry * diary.entries.size
  }

  seal(body_of(diary))
}

pub fn read(code: Str) -> Diary? { read_body(try unseal(code)) }

fn body_of(diary: Diary) -> Text {
  claim not result.has('.')
  claim read_body(result) == diary
  claim nap_ms * (result.size - longest_heading - longest_entry * diary.entries.size)
    <= diary.entries.sum(entry => entry.gap_ms)

  entries = diary.entries.flat_map(spelling).utf8() else panic("digits are ASCII")
  proof entries_read_back(diary.entries, entries)
  proof spelling_is_short(diary.entries)
  "{diary.weather.name}-{diary.number}-{entries}"
}

fn read_body(body: Str) -> Diary? {
  (storm, some(rest)) = body.cut('-') else return none
  (number, some(entries)) = rest.cut('-') else return none
  Diary {
    weather: try Weather.from_name(storm),
    number: try NightNumber.of(try number.to_int()),
    entries: try read_entries(entries),
  }
}

fn seal(body: Str) -> Text { "{body}.{checksum(body)}" }

fn unseal(code: Str) -> Str? {
  (body, some(check)) = code.cut('.') else return none
  if check == checksum(body) { body } else { none }
}

fn checksum(body: [u8]) -> Text { codec.hex(crc.crc32(0, body).be_bytes()) }

fn spelling(entry: Entry) -> List<u8> {
  claim 2 <= result.size <= longest_entry + entry.gap_ms / nap_ms
  claim every letter in result { '0' <= letter <= 'z' }

  (naps, rest_ms) = (List.filled(entry.gap_ms / nap_ms, u8('z')), entry.gap_ms % nap_ms)
  number = move_number(entry.move)
  third: List<u8> = if number < first_long { [] } else { [digit(number - first_long)] }
  naps + two_digits(min(number, first_long) * nap_ms + rest_ms) + third
}

// `reads_back` proves that each of these tables agrees with the one after it.
table move_number(move: Move) -> Int {
  :press(:errand(:swap)) => 0
  :press(:errand(:mend)) => 1
  :press(:errand(:pour)) => 2
  :press(:step(-1))      => 3
  :press(:step(_))       => 4
  :go(bay, errand)       => first_click + clicks_per_bay * bay + click_number(errand)
  :press(:errand(:tip))  => 66
}

table numbered_move(number: Int) -> Move? {
  0    => :press(:errand(:swap))
  1    => :press(:errand(:mend))
  2    => :press(:errand(:pour))
  3    => :press(:step(-1))
  4    => :press(:step(1))
  66   => :press(:errand(:tip))
  else => {
    click = number - first_click
    :go(try Bay.of(click / clicks_per_bay), numbered_click(click % clicks_per_bay))
  }
}

table click_number(errand: ClickErrand?) -> Int {
  some(:swap) => 0
  some(:mend) => 1
  some(:pour) => 2
  none        => 3
  some(:tip)  => never
}

table numbered_click(number: Int) -> ClickErrand? {
  0    => :swap
  1    => :mend
  2    => :pour
  else => none
}

fn read_entries(text: [u8]) -> List<Entry>? {
  claim if entries_in(text) is some(all) { result == all }

  var entries = List<Entry>(), at = 0
  while at < text.size {
    invariant if entries_in(text) is some(all) {
      entries_in(text[at..]) is some(rest) and all == entries + rest
    }

    (entry, size) = try read_entry(text[at..])
    entries.push(entry)
    at += size
  }

  entries
}

// The first entry, and how many characters it takes.
fn read_entry(text: [u8]) -> (Entry, Int)? {
  claim if result is some((_, size)) { 0 < size <= text.size }

  naps = try text.find_where(letter => letter != 'z')
  both = (try digit_at(text, naps)) * base + (try digit_at(text, naps + 1))
  (number, gap_ms) = (both / nap_ms, naps * nap_ms + both % nap_ms)
  if gap_ms >= night_ms or number > first_long { return none }
  (more, digits) = if number < first_long { (0, 2) } else { (try digit_at(text, naps + 2), 3) }
  (Entry { gap_ms, move: try numbered_move(number + more) }, naps + digits)
}

fn two_digits(number: Int) -> List<u8> { [digit(number / base), digit(number % base)] }

// Only letters and digits are used, since a chat program may take other marks for its own.
fn digit(value: Int) -> u8 {
  match value {
    0..=9 => '0' + u8(value)
    10..=35 => 'A' + u8(value - 10)
    else => 'a' + u8(value - 36)
  }
}

fn digit_at(text: [u8], at: Int) -> Int? {
  letter = try text.get(at)
  match letter {
    '0'..='9' => Int(letter - '0')
    'A'..='Z' => Int(letter - 'A') + 10
    'a'..='z' => Int(letter - 'a') + 36
    else => none
  }
}

// The rest of this file is for the prover.
spec fn entries_in(text: [u8]) -> [Entry]? {
  decreases text.size

  if text.is_empty() { return [] }
  (entry, size) = try read_entry(text)
  [entry] + try entries_in(text[size..])
}

proof fn spelling_is_short(entries: [Entry]) {
  claim nap_ms * (entries.flat_map(spelling).size - longest_entry * entries.size)
    <= entries.sum(entry => entry.gap_ms)

  if entries.size > 0 { spelling_is_short(entries[..entries.size - 1]) }
}

proof fn entry_reads_back(entry: Entry, text: [u8]) {
  require spelling(entry).is_prefix_of(text)
  claim read_entry(text) == (entry, spelling(entry).size)
}

proof fn entries_read_back(entries: [Entry], text: [u8]) {
  require text == entries.flat_map(spelling)
  claim entries_in(text) == entries

  if entries.size > 0 {
    prove text == spelling(entries[0]) + entries[1..].flat_map(spelling)
    entry_reads_back(entries[0], text)
    entries_read_back(entries[1..], text[spelling(entries[0]).size..])
  }
}

pub proof fn reads_back(diary: Diary) { claim read(write(diary)) == diary }

pub proof fn a_cut_is_caught(diary: Diary, cut: Str) {
  require cut.size < write(diary).size and write(diary).starts_with(cut)
  claim read(cut) is none
}

pub proof fn a_change_is_caught(code: Str, changed: Str, at: Int, letter: u8) {
  require read(code) is not none and 0 <= at < code.size and letter != code[at]
  require changed.bytes == code.bytes.with_item_at(at, letter)
  claim read(changed) is none

  size = code.size - seal_size
  if at < size { crc.crc32_shows_change(0, code.bytes[..size], at, letter) }
}
