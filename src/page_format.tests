import ./page { Damaged }

// One page of each kind, with the number that it's saved at. The leaf and the overflow are full.
fn samples() -> List<(PageId, Page)> {
  space = Space { page_count: 9, free_count: 2, search_from: 4 }
  fingerprints = List.filled_by(16, group => u32(group))
  [
    (0, :header(Header { page_size: 128, stamp: 77, space, first_table: 2, fingerprints })),
    (1, :map(List.filled_by(30, i => if i % 3 == 1 { none } else { PageId.of(i) }))),
    (2, :table(Table { name: :short(copy "pets".bytes), root: 3, next: none })),
    (3, :branch(Branch { keys: [-5, 5], children: [4, 5, 0xffff_fffe] })),
    (
      4,
      :leaf([
        Row { key: Int.min_value(), value: :short(List.filled(50, u8(7))) },
        Row { key: 0, value: :long(8) },
        Row { key: Int.max_value(), value: :short(List.filled(36, u8(255))) },
      ]),
    ),
    (8, :overflow(Overflow { bytes: List.filled(116, u8(1)), next: 7 })),
    (9, :blank),
  ]
}

test "each kind of page reads back as it was written" {
  for (id, page) in samples() {
    bytes = encode(page, id, 128)
    expect bytes.size == 128 and decode(bytes, id) == page
  }
}

test "the fullest branch and leaf fit at each page size" {
  page_size: PageSize = 128 << each(0..10)
  count = max_children(page_size)
  branch = Page.branch(Branch { keys: List.filled(count - 1, 1), children: List.filled(count, 2) })
  row = Row { key: 1, value: :short(List.filled(max_short_value(page_size), u8(1))) }
  for page in [branch, :leaf([row, row])] { expect decode(encode(page, 5, page_size), 5) == page }
}

test "a change to any byte is noticed" {
  for (id, page) in samples() {
    for at in 0..128 {
      var bytes = encode(page, id, 128)
      bytes[at] ^= 1
      expect decode(bytes, id) fails Damaged { problem: "fails its checksum", .. }
    }
  }
}

expect decode(encode(:blank, 5, 128), 6) fails Damaged { page: 6, problem: "fails its checksum" }

test "nonsense with a good checksum is refused, or is a page that can be saved" (at: u8, to: u8) {
  for (id, page) in samples() {
    var bytes = encode(page, id, 128)
    bytes[at % 124] = to
    bytes.store_le32(124, checksum(id, bytes[..124]))
    found = decode(bytes, id) catch e {
      expect e.problem == "is malformed"
      continue
    }

    expect decode(encode(found, id, 128), id) == found
  }
}

test "a page whose counts would mislead the rest of the program is refused" {
  space = Space { page_count: 2, free_count: 2, search_from: 1 }
  header = Header { page_size: 128, stamp: 0, space, first_table: none, fingerprints: [] }
  wrong: List<(PageId, Page)> = [
    (0, :header(header)),
    (1, :map(List.filled(29, none))),
    (2, :branch(Branch { keys: [], children: [4] })),
    (3, :leaf([Row { key: 1, value: :short(List.filled(51, u8(0))) }])),
  ]

  for (id, page) in wrong {
    expect decode(encode(page, id, 128), id) fails Damaged { problem: "is malformed", .. }
  }
}
