import ../stack { Letter, letter_name }

// Turning by the golden angle keeps neighbouring letters' colours far apart.
pub fn hue_of(letter: Letter) -> Int { (255 + letter * 137) % 360 }

// A stack's letter, in its colour.
pub view Tag(letter: Letter) {
  <span class="tag" style.--hue={hue_of(letter)}>{letter_name(letter)}</span>
}
