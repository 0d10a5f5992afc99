// Rows as lines of text: a key, a tab and a value. In a value, `\\`, `\n` and `\r` stand for a
// backslash, a line feed and a carriage return, and every other byte stands for itself.

const needs_escape = ascii_set("\\\n\r")
const byte_order_mark = "\u{feff}"

pub data InvalidLine { number: Int }
pub data UnfinishedLine { number: Int }
pub data TextRow { key: Int, value: List<u8> }

// Adds a row's line to `out`, without a line ending.
pub fn put_row(edit out: List<u8>, key: Int, value: [u8]) {
  out.extend("{key}\t")
  var rest = value
  while rest.find_in(needs_escape) is some(at) {
    out.extend(rest[..at])
    out.push('\\')
    out.push(match rest[at] {
      '\n' => 'n'
      '\r' => 'r'
      else => '\\'
    })

    rest = rest[at + 1..]
  }

  out.extend(rest)
}

// Reads a line of input, which includes its ending. The first line's number is 1.
pub fn parse_line(line: [u8], number: Int) -> TextRow {
  claim (fails UnfinishedLine(_)) == not line.ends_with("\n")

  var text = line.strip_suffix("\n") else fail UnfinishedLine { number }
  text = text.strip_suffix("\r") else text
  if number == 1 { text = text.strip_prefix(byte_order_mark) else text }
  parse_row(text) else fail InvalidLine { number }
}

fn parse_row(line: [u8]) -> TextRow? {
  (key, value) = line.cut('\t')
  TextRow { key: try key.to_int(), value: try unescape(try value) }
}

fn unescape(text: [u8]) -> List<u8>? {
  var value = List<u8>(), rest = text
  while rest.find('\\') is some(at) {
    value.extend(rest[..at])
    value.push(match try rest.get(at + 1) {
      'n' => '\n'
      'r' => '\r'
      '\\' => '\\'
      else => return none
    })

    rest = rest[at + 2..]
  }

  value.extend(rest)
  value
}

test "any row makes one line, which reads back the same" (
  key: Int,
  start: List<u8>,
  end: List<u8>,
) {
  value = concat([start, each("", "\\n\n\r\t\\"), end])
  var line = List<u8>()
  put_row(edit line, key, value)
  expect not line.has('\n') and not line.has('\r')
  expect parse_row(line) == TextRow { key, value }
}

expect parse_row(each("", "1", "x\ta", "9223372036854775808\ta", "1\ta\\", "1\t\\x")) is none
