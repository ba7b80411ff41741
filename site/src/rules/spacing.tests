import unicode
import ./words { alphabet }

// Measured from corner to side, with no use of profiles.
fn distance_between(first: Glyph, second: Glyph) -> F64 {
  var least = F64.infinity()
  for (one, other) in [(first, second), (second, first)] {
    for line in one.ink {
      for far in other.ink {
        for at in line.points {
          for i in 1..far.points.size {
            apart = at.distance_to(at.nearest_between(far.points[i - 1], far.points[i]))
            least = min(least, apart - line.radius - far.radius)
          }
        }
      }
    }
  }

  least
}

const inked = alphabet.filter(character => character != ' ')

test "any two letters are about the same distance apart, with room for paper between them" {
  set_time_limit(120s)
  for first in alphabet.filter(unicode.is_letter) {
    for second in alphabet.filter(unicode.is_letter) {
      line = set_line([first, second])
      expect 12.0 <= distance_between(line[0], line[1]) <= 26.0
    }
  }
}

test "no character comes too near the next, or the one beyond a narrow one" {
  set_time_limit(120s)
  for first in inked {
    for last in inked {
      for line in [
        set_line([first, last]),
        set_line([first, '.', last]),
        set_line([first, 'I', last]),
      ] {
        expect distance_between(line[0], line[line.size - 1]) >= 11.5
      }
    }
  }
}

test "a space is plainly wider than the gap between letters" {
  (joined, parted) = (set_line(['H', 'H']), set_line(['H', ' ', 'H']))
  expect distance_between(parted[0], parted[2]) > 2.0 * distance_between(joined[0], joined[1])
}
