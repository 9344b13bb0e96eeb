// Short ways to write lengths and boxes in tests.
import ./block_set { BlockSet }
import ./length { Length }

pub fn mm(word: Str) -> Length {
  length.parse(word) catch _ { panic("not a length") }
}

pub fn mms(text: Str) -> List<Length> {
  length.parse_list(text, :millimetre) catch _ { panic("not a list of lengths") }
}

pub fn box_of(text: Str) -> BlockSet {
  block_set.parse(text, :millimetre) catch _ { panic("not a box") }
}
