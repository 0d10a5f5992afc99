// Loading rows, from input that may be wrong or cut short.
import server/scenarios { CommandResult, run_command, start_command }
import ../main { ebb, refusal, with_store }
import ../row_text

fn cut_short(line: Int) -> CommandResult {
  refusal("line {line} has no line break, so the input may have been cut short")
}

type DumpedValue = List<u8> where it.size <= 5
type DumpedValues = List<DumpedValue> where it.size <= 3

test "a load takes lines in any order, and a scan prints them by key" with scenarios {
  with_store(() => {
    expect ebb("load pets", "10\tcat\n-2\t\n9\ttwo\\nlines\r\n10\tdog\n") == "loaded 4 rows\n"
    expect ebb("scan pets") == "-2\t\n9\ttwo\\nlines\n10\tdog\n"
    expect ebb("scan pets --from -1 --to 9") == "9\ttwo\\nlines\n"
    expect ebb("get pets 9") == "two\nlines\n"
  })
}

test "a load with a bad line puts no rows" with scenarios {
  with_store(() => {
    expect run_command("db load pets", input: "1\tcat\n2 dog\n")
      == refusal("line 2 isn't a key, a tab and an escaped value")
    expect ebb("scan pets") == ""
  })
}

test "a load whose last line has no end puts no rows" with scenarios {
  with_store(() => {
    expect ebb("load pets", "1\t1999\n2\t2500\r\n") == "loaded 2 rows\n"
    expect run_command("db load pets", input: "1\t2099\n2\t25") == cut_short(2)
    expect run_command("db load pets", input: "3\t500\r") == cut_short(1)
    expect run_command("db load pets", input: "4\t700\n5 800\n6\t9")
      == refusal("line 2 isn't a key, a tab and an escaped value")
    expect ebb("load pets", "") == "loaded 0 rows\n"
    expect ebb("scan pets") == "1\t1999\n2\t2500\n"
  })
}

test "wherever a dump is cut, a load saves whole rows or none" (
  values: DumpedValues,
  has_byte_order_mark: Bool,
  is_from_windows: Bool,
) with scenarios {
  var dump = List<u8>(), whole_rows = List<u8>()
  var rows_before: Map<Int, List<u8>> = Map.of_pairs([(0, List<u8>())])
  if has_byte_order_mark { dump.extend([0xef, 0xbb, 0xbf]) }
  for key, value in values {
    row_text.put_row(edit dump, key, value)
    dump.extend(if is_from_windows { "\r\n" } else { "\n" })
    row_text.put_row(edit whole_rows, key, value)
    whole_rows.push('\n')
    rows_before[dump.size] = whole_rows
  }

  with_store(() => {
    for size in 0..=dump.size {
      _ = ebb("delete-range pets 0 9")
      lines = dump[..size].count(byte => byte == '\n')
      outcome = run_command("db load pets", input: dump[..size])
      saved = start_command("db scan pets")
      expect saved.wait_for_exit(1m) == 0
      if rows_before.get(size) is some(rows) {
        expect outcome.exit_code == 0 and saved.stdout_bytes() == rows
      } else {
        expect outcome == cut_short(lines + 1) and saved.stdout_bytes().is_empty()
      }
    }
  })
}
