// The words of every report and error. Nothing here prints, and no line has its line break.
import io
import streams
import system
import ./commands { NoSuchRow }
import ./data_file { OpenError }
import ./forecast { TableForecast }
import ./layout { FillPercent }
import ./page { Damaged, Header }
import ./pointer_map { StoreFull }
import ./repack { StoreReplaced }
import ./row_text { InvalidLine, UnfinishedLine }
import ./shrink
import ./tables { TableError }

pub const sound_store = "ok"

// A name is saved as the command line's text, which has an escape for each byte that isn't UTF-8.
pub fn table_name(saved: [u8]) -> List<u8> { system.raw_name_bytes(saved.utf8_lossy()) }

pub fn loaded(rows: Int) -> Text { "loaded {counted(rows, "row")}" }

pub fn deleted(rows: Int) -> Text { "deleted {counted(rows, "row")}" }

pub fn stats(header: Header, file_size: Size) -> List<Text> {
  [
    "file bytes: {file_size}",
    "page bytes: {header.page_size}",
    "pages: {header.space.page_count}",
    "free pages: {header.space.free_count}",
  ]
}

pub fn shrunk(report: shrink.Report) -> Text {
  moved = counted(report.pages_moved, "page")
  left = counted(report.free_pages, "free page")
  "moved {moved}, returned {report.bytes_returned} bytes, {left} left"
}

pub fn repacked(report: repack.Report) -> Text {
  "freed {counted(report.pages_freed, "page")}, {shrunk(report.shrinking)}"
}

pub fn in_all(total: Str) -> Text { "in all: {total}" }

pub fn table_forecast(table: TableForecast) -> List<u8> {
  sizes = "{counted(table.pages, "page")}, {table.pages_when_packed} when packed"
  concat([table_name(table.name), ": ", sizes])
}

pub fn would_return(bytes: Int) -> Text { "would return {bytes} bytes" }

pub fn unspread(name: [u8], fill: FillPercent) -> List<u8> {
  concat([table_name(name), ": too few free pages to spread it, so some leaves stay over {fill}%"])
}

// Unlike `with_noun`, this puts no commas in the number, so that a script can read it.
fn counted(count: Int, noun: Str) -> Text {
  if count == 1 { "1 {noun}" } else { "{count} {noun}s" }
}

// Runs a command on the store that has this name, and says why it failed, if it did.
pub fn failure_of(
  store: Str,
  command: fn() fails io.Error | OpenError | StoreReplaced | Damaged | StoreFull  // The store's.
    | TableError | NoSuchRow | InvalidLine | UnfinishedLine | streams.LineTooLong,  // The user's.
) -> Text? {
  command() catch failure {
    return match failure {
      io.Error(e) => e.unquoted()
      OpenError(e) => "{store}: {e.message}"
      StoreReplaced(_) => "{store}: the store was replaced by one with another page size"
      Damaged(e) => "the store is damaged: page {e.page} {e.problem}"
      StoreFull(_) => "the store has as many pages as it can number"
      TableError(:missing(name)) => "there's no table named {name}"
      TableError(:exists(name)) => "there's already a table named {name}"
      InvalidLine(e) => "line {e.number} isn't a key, a tab and an escaped value"
      UnfinishedLine(e) => "line {e.number} has no line break, so the input may have been cut short"
      streams.LineTooLong(_) => panic("lines have no limit")
      NoSuchRow(e) => "there's no row with the key {e.key}"
    }
  }

  none
}
