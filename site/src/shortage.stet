// Shortages that counting shows at once, where a search would try every way of sharing the blocks.
import ./length { Length }
import ./supply { grain_of }

// If this is true, the blocks can't make all of the lengths. If it's false, they still may not.
pub fn is_plainly_short(lengths: [Length], blocks: [Length], limit: Int) -> Bool {
  lacks_steel(lengths, blocks, limit)
    or lengths.any(length => lacks_fine_blocks(lengths, blocks, grain_of(length)))
}

// Whether the longest few lengths add up to more than the longest blocks that they could have.
fn lacks_steel(lengths: [Length], blocks: [Length], limit: Int) -> Bool {
  (wanted, offered) = (lengths.sorted().reversed(), blocks.sorted().reversed())
  for count in 1..=wanted.size {
    if wanted[..count].sum() > offered[..min(count * limit, offered.size)].sum() { return true }
  }

  false
}

// A length that ends in thousandths needs a block with the same ending, or else two that end in
// thousandths. The same goes for any other grain.
fn lacks_fine_blocks(lengths: [Length], blocks: [Length], grain: Int) -> Bool {
  fine = blocks.filter(block => grain_of(block) <= grain)
  coarse_grain = blocks.map(grain_of).filter(it => it > grain).min() else return false
  var endings = fine.map(block => block % coarse_grain), needed = 0
  for length in lengths {
    if length % coarse_grain == 0 { continue }
    if endings.find(length % coarse_grain) is some(at) {
      _ = endings.swap_remove(at)
      needed += 1
    } else {
      needed += 2
    }
  }

  needed > fine.size
}
