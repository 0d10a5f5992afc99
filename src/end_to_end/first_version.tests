// A store that the first version of ebb saved.
import server/scenarios { write_file }
import ../fingerprint
import ../main { data_bytes, ebb, expect_refused_as_damaged, with_store }
import ../page_format
import ../tamper { replace_entry }

// It has the table pets, with the rows below, and pages 4 and 5 are free.
const first_version: [u8] = embed "../samples/first_version.data"

fn first_version_rows() -> Text {
  "-5\tcat\n2\t{2.zero_pad(60)}\n3\t{3.zero_pad(45)}\n4\t{4.zero_pad(45)}\n"
}

test "a store from before there were fingerprints is read, and gets them at its next change"
    with scenarios {
  with_store(() => {
    write_file("db/data", first_version)
    expect ebb("scan pets") == first_version_rows() and ebb("check") == "ok\n"
    expect ebb("shrink --pages 0") == "moved 0 pages, returned 0 bytes, 2 free pages left\n"
    expect page_format.decode(data_bytes()[..128], 0) is :header(header)
      and not fingerprint.are_missing(header)
    expect ebb("shrink") == "moved 2 pages, returned 256 bytes, 0 free pages left\n"
    expect ebb("scan pets") == first_version_rows() and ebb("check") == "ok\n"
  })
}

test "a store from before there were fingerprints isn't given them if its map is wrong"
    with scenarios {
  with_store(() => {
    write_file("db/data", first_version)
    replace_entry(8, none)  // This is the last page.
    expect_refused_as_damaged("shrink")
  })
}
