// Keeps a repack's place in one table. It goes along each level in turn, from the leaves up.
import ./packing { Next }

pub type Sweep {
  pub readonly table: List<u8>,
  pub readonly level: Size = 0,
  pub readonly key: Int = Int.min_value(),
}

pub fn Sweep.new(take table: List<u8>) -> Sweep { Sweep { table } }

// Goes on from a page that has been packed. Returns false if the table is finished.
pub fn Sweep.advance(edit self, next: Next) -> Bool {
  match next {
    :key(key) => @key = key
    :level_above => {
      @level += 1
      @key = Int.min_value()
    }
    :nothing => return false
  }

  true
}
