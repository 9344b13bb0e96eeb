import ../length { Length, padding, show }

// A length with one digit to each square of the paper. The zeros that only line it up are fainter.
pub view Figure(length: Length, places: Int) {
  <span class="figure">{show(length)}<span class="zeros">{padding(length, places)}</span></span>
}
