import ./words { alphabet }

test "every character but the space has ink, and a shape of its own" {
  for character in alphabet {
    ink = glyph_of(character).ink
    expect ink.is_empty() == (character == ' ')
    expect alphabet.count(other => glyph_of(other).ink == ink) == 1
  }
}

test "capitals and digits are all one height, but for a curve's overshoot and the Q's tail" {
  for character in "ABCDEFGHIJKLMNOPQRSTUVWXYZ0123456789".chars {
    ink = glyph_of(character).ink
    expect 11.0 <= reach_of(ink, Point(0.0, -1.0)) <= 12.0
    expect 91.0 <= reach_of(ink, Point(0.0, 1.0)) <= if character == 'Q' { 94.0 } else { 92.0 }
  }
}
