// Stores a value of any size. One that's too long to share a page goes in a chain of its own.
import ./layout { PageId }
import ./page { Overflow, Value, damaged }
import ./page_format
import ./pager { Pager }

pub const not_overflow = "should be part of a long value"

pub fn save(edit pager: Pager, bytes: [u8]) -> Value {
  if bytes.size <= page_format.max_short_value(pager.page_size) { return :short(bytes) }

  ids = bytes.chunks(page_format.overflow_capacity(pager.page_size))
    .map(chunk => pager.add(:overflow(Overflow { bytes: chunk, next: none })))
  for at in 1..ids.size {
    pager.change(ids[at - 1], (edit page) => {
      :overflow(piece) = edit page else panic("it was just added as part of this value")
      piece.next = ids[at]
    })
  }

  :long(ids[0])
}

pub fn read(pager: Pager, take value: Value) -> List<u8> {
  match take value {
    :short(bytes) => bytes
    :long(first) => {
      var bytes = List<u8>()
      each_piece(pager, first, piece => bytes.extend(piece))
      bytes
    }
  }
}

// Returns how many pages of its own a value has.
pub fn page_count(pager: Pager, value: Value) -> Int {
  var count = 0
  if value is :long(first) { each_piece(pager, first, _ => count += 1) }
  count
}

fn each_piece(pager: Pager, first: PageId, visit: fn([u8])) {
  var id = first
  for _ in 0..pager.space().page_count {
    :overflow(piece) = pager.fetch(id) else fail damaged(id, not_overflow)
    visit(piece.bytes)
    id = piece.next else return
  }

  fail damaged(first, "begins a value that never ends")
}

// Frees the pages of a value that nothing points to any longer.
pub fn free(edit pager: Pager, value: Value) {
  var next = value.pointer()
  while next is some(id) {
    :overflow(piece) = pager.remove(id) else fail damaged(id, not_overflow)
    next = piece.next
  }
}
