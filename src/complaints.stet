// Finds a failed run's complaints, which are the lines of its output that seem to say what went
// wrong, and a fingerprint of them that leaves out what differs from run to run.
import codec
import printf
import sha256
import ./excerpt { Excerpt }
import ./outcome { Ending, Failure, Symptom }

// A fingerprint is cut by words, since a longer number would move a cut by bytes to another word.
const max_searched_bytes = 4096
const max_fingerprint_words = 40

const trouble_words: List<Text> = [
  "abort", "assert", "deadlock", "error", "exception", "expected", "fail", "fatal", "not ok",
  "panic", "timed out",
]

// A test that starts or passes may have one of those words in its name.
const passing_starts: List<Text> = ["=== RUN", "=== PAUSE", "=== CONT", "--- PASS", "ok "]
const passing_end = "... ok"

// A file's name and a line number, as in "cart_test.go:41", mark a complaint in many languages.
const source_extensions: List<Text> = [
  "c", "cc", "cpp", "cs", "ex", "exs", "go", "h", "java", "js", "kt", "php", "py", "rb", "rs",
  "stet", "swift", "ts",
]

const digits = ascii_set("0123456789")
const word_bytes = ascii_set_where(c => c is 'a'..='z' | 'A'..='Z' | '0'..='9')

const temporary_name_bytes =
  ascii_set_where(c => { c is 'a'..='z' | 'A'..='Z' | '0'..='9' | '_' | '.' })

const escape: u8 = 0x1b

// Complaints are alike if they have the same `stable_words`.
data Distinct { lines: List<Text>, stable_words: Set<Text> }

// `folder` is the run's fresh folder.
pub fn diagnose(ending: Ending, output: [u8], folder: Str) -> Failure {
  claim result.symptom.ending == ending

  distinct = without_repeats(complaints_in(output.utf8_lossy().replace(folder, "$FLAKY_DIR")))
  symptom = Symptom { ending, fingerprint: fingerprint_of(distinct.stable_words) }
  Failure { symptom, excerpt: Excerpt.of(distinct.lines) }
}

// The last line is always one.
fn complaints_in(output: Str) -> List<Text> {
  var found = List<Text>()
  for raw_line in reverse output.lines() {
    whole_line = tidy(raw_line)
    line = printf.replace_control_chars(whole_line.first_bytes(max_searched_bytes))
    counts = found.is_empty() or (is_complaint(line) and not is_passing_test(whole_line))
    if counts and not line.is_empty() { found.push(line) }
  }

  found.reverse()
  found
}

// Of several that are alike, only the last is kept.
fn without_repeats(take complaints: List<Text>) -> Distinct {
  var lines = List<Text>(), seen = Set<Text>()
  while complaints.pop() is some(line) {
    if seen.add(stable_words(line)) { lines.push(line) }
  }

  lines.reverse()
  Distinct { lines, stable_words: seen }
}

// Threads may complain in either order. It's a digest so that no group has to keep a MiB.
fn fingerprint_of(complaints: Set<Text>) -> Text {
  codec.hex(sha256.sha256(complaints.keys().sorted().join("\n")))
}

// Returns what a terminal would be left showing of the line, without its indent or colors.
fn tidy(line: Str) -> Text {
  (before, redrawn) = line.trim().cut_last('\r')
  without_colors(redrawn else before).replace("\t", " ").trim()
}

fn without_colors(line: Str) -> Text {
  var plain = ""
  for index, piece in line.split(escape).list() {
    // A control sequence runs from ESC [ to the first byte from @ to ~.
    if index > 0
        and piece.strip_prefix("[") is some(rest)
        and rest.bytes.find_where(byte => byte is '@'..='~') is some(end) {
      plain.add(rest[end + 1..])
    } else {
      plain.add(piece)
    }
  }

  plain
}

fn is_complaint(line: Str) -> Bool {
  lower = line.lower_ascii()
  trouble_words.any(word => lower.contains(word))
    or line.bytes.any(byte => byte is ':' | '"') and words_of(line).any(word => word.is_line_number)
}

fn is_passing_test(line: Str) -> Bool {
  passing_starts.any(start => line.starts_with(start)) or line.ends_with(passing_end)
}

data Word { text: Text, is_line_number: Bool }

// Splits a line at spaces and ASCII punctuation. A name from mktemp or its like stays one word.
fn words_of(line: Str) -> List<Word> {
  var words = List<Word>(), at = 0
  while at < line.size {
    end = end_of_word(line, at)
    if end > at {
      words.push(Word { text: line[at..end], is_line_number: follows_file(line, at) })
    }

    at = end + 1
  }

  words
}

fn end_of_word(line: Str, start: Int) -> Int {
  if line[start..].starts_with("tmp") {
    end = line.skip(start, temporary_name_bytes)
    if end == line.size or line[end] < 0x80 { return end }
  }

  rest = line.bytes[start..]
  start + (rest.find_where(byte => byte < 0x80 and not word_bytes.has(byte)) else rest.size)
}

// Python's tracebacks have `File "cart.py", line 41`.
fn follows_file(line: Str, at: Int) -> Bool {
  before = line[..at]
  file = (before.strip_suffix(":") else before.strip_suffix("\", line ")) else return false
  (_, some(extension)) = file.cut_last('.') else return false
  line[at].is_digit() and source_extensions.any(known => known == extension)
}

// Leaves out times, ports, addresses, ids and temporary names. Line numbers stay, since they tell
// one assertion from another.
fn stable_words(line: Str) -> Text {
  words_of(line)
    .filter_map(word => {
      if word.is_line_number { word.text } else { stable_part(word.text) }
    })
    .first_items(max_fingerprint_words)
    .join(" ")
}

fn stable_part(word: Str) -> Text? {
  // A piece of a UUID may happen to have no digit.
  is_hex = word.size >= 4 and word.bytes.all(byte => byte.to_digit(16) is not none)
  if is_hex or word.starts_with("tmp") { return none }
  if word.is_ascii() and not is_name(word) { return none }

  // Only the digits go, as some languages put no space around a number. The unit µs goes too.
  letters = word.bytes.filter(byte => not byte.is_digit()).utf8_lossy()
  if letters == "µs" { none } else { letters }
}

// Tells a name, such as sha256 or TestS3Upload, from a number with a unit or a generated id. A name
// with a number in it begins like a word, and only has a capitalized one after the number.
fn is_name(word: Str) -> Bool {
  number_at = word.bytes.find_where(byte => byte.is_digit()) else return true
  rest = word.bytes[word.skip(number_at, digits)..]
  word.bytes[..number_at] is [_, 'a'..='z', 'a'..='z', ..]
    and rest is [] | ['A'..='Z', 'a'..='z', ..]
    and not rest.any(byte => byte.is_digit())
}
