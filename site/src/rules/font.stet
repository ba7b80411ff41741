// The letters. They're drawn here, so that they're the same on every device. The pen's middle runs
// from y = 0 at a capital's top to y = 80 at its foot, and round letters go a little past both.
import ./point { Point }
import ./stroke { Stroke, reach_of, strokes_of }

pub const pen_radius = 11.0
pub const foot_level = 80.0
pub const capital_height = foot_level + 2.0 * pen_radius

// How high the pen goes for an accent.
pub const accent_level = -47.0

// At a size of 20 mm this is 2.25 mm, which no tear under 2 mm can cross, however it lies on the
// grid.
pub const least_paper = 11.5

// Where the letter is a hole, `ties` cross it to hold the paper inside. Where it's paper, a tie
// runs down from each of its `feet`, and up from the `hooks` of any part that has no foot.
pub data Glyph { ink: List<Stroke>, ties: List<Stroke>, feet: List<Point>, hooks: List<Point> }

pub fn Glyph.moved_by(self, offset: Point) -> Glyph {
  Glyph {
    ink: stroke.moved(@ink, offset),
    ties: stroke.moved(@ties, offset),
    feet: @feet.map(at => at.plus(offset)),
    hooks: @hooks.map(at => at.plus(offset)),
  }
}

const ring = "M35 -1C56 -1 70 16 70 40C70 64 56 81 35 81C14 81 0 64 0 40C0 16 14 -1 35 -1"

pub fn glyph_of(character: Char) -> Glyph {
  match character {
    'A' => letter("M0 80L28 0L42 0L70 80M7 60L63 60", [0, 70], ties: "M35 -12L35 40")
    'B' => letter(
      "M0 0L0 80L29 80C44 80 53 72 53 59C53 46 43 39 27 39L0 39M0 0L26 0C40 0 48 7 48 19"
        + "C48 31 40 39 27 39",
      [16],
      ties: "M17 -12L17 92",
    )
    'C' => letter("M61 10C54 3 46 -1 36 -1C15 -1 0 16 0 40C0 64 15 81 36 81C46 81 54 77 61 70", [
      36,
    ])
    'D' => letter(
      "M0 0L0 80L24 80C47 80 61 64 61 40C61 16 47 0 24 0L0 0",
      [16],
      ties: "M17 -12L17 92",
    )
    'E' => letter("M47 0L0 0L0 80L47 80M0 39L39 39", [22])
    'F' => letter("M46 0L0 0L0 80M0 42L38 42", [0])
    'G' => letter(
      "M60 8C54 2 46 -1 37 -1C15 -1 0 16 0 40C0 64 15 81 37 81C49 81 59 77 66 70L66 45L42 45",
      [37],
    )
    'H' => letter("M0 0L0 80M56 0L56 80M0 39L56 39", [0, 56])
    'I' => letter("M0 0L0 80", [0])
    'J' => letter("M44 0L44 55C44 72 35 81 21 81C11 81 3 75 0 66", [21])
    'K' => letter("M0 0L0 80M52 0L0 52M22 31L55 80", [0, 55])
    'L' => letter("M0 0L0 80L44 80", [22])
    'M' => letter("M0 80L2 0L6 0L40 60L74 0L78 0L80 80", [0, 80])
    'N' => letter("M0 80L0 0L3 0L56 80L59 80L59 0", [0, 59])
    'O' => letter(ring, [35], ties: "M35 -12L35 92")
    'P' => letter(
      "M0 80L0 0L27 0C43 0 52 9 52 24C52 39 43 48 27 48L0 48",
      [0],
      ties: "M17 -12L17 60",
    )
    'Q' => letter(ring + "M46 57L72 83", [35], ties: "M33 -12L33 30")
    'R' => letter(
      "M0 80L0 0L27 0C43 0 52 8 52 22C52 36 43 45 27 45L0 45M33 47L54 80",
      [0, 54],
      ties: "M17 -12L17 60",
    )
    'S' => letter(
      "M49 7C43 2 35 -1 27 -1C12 -1 2 7 2 19C2 32 14 36 26 39C39 42 52 46 52 60"
        + "C52 73 41 81 26 81C16 81 7 78 0 71",
      [26],
    )
    'T' => letter("M0 0L60 0M30 0L30 80", [30])
    'U' => letter("M0 0L0 51C0 70 11 81 29 81C47 81 58 70 58 51L58 0", [29])
    'V' => letter("M0 0L30 80L34 80L64 0", [32])
    'W' => letter("M0 0L22 80L25 80L49 8L73 80L76 80L98 0", [23, 75])
    'X' => letter("M1 0L59 80M58 0L0 80", [0, 59])
    'Y' => letter("M0 0L30 44L60 0M30 44L30 80", [30])
    'Z' => letter("M2 0L54 0L54 2L0 78L0 80L55 80", [27])
    '0' => letter(
      "M27 -1C45 -1 54 15 54 40C54 65 45 81 27 81C9 81 0 65 0 40C0 15 9 -1 27 -1",
      [27],
      ties: "M27 -12L27 92",
    )
    '1' => letter("M0 16L23 0L26 0L26 80", [26])
    '2' => letter("M1 13C5 4 14 -1 25 -1C40 -1 49 8 49 21C49 33 41 41 30 51L1 78L1 80L52 80", [26])
    '3' => letter(
      "M2 8C8 2 16 -1 25 -1C39 -1 48 7 48 19C48 31 38 38 22 38C40 38 51 46 51 59"
        + "C51 73 40 81 25 81C15 81 6 78 0 71",
      [25],
    )
    '4' => letter("M26 0L0 57L0 59L66 59M51 29L51 80", [51])
    '5' => letter(
      "M47 0L7 0L3 38C10 34 17 32 25 32C41 32 51 42 51 56C51 71 40 81 24 81C15 81 6 78 0 72",
      [24],
    )
    '6' => letter(
      "M44 1C40 0 37 -1 33 -1C11 -1 0 17 0 45C0 69 11 81 28 81C43 81 54 72 54 58C54 44 43 35 29 35"
        + "C16 35 5 42 1 54",
      [28],
      ties: "M28 58L28 92",
    )
    '7' => letter("M0 0L52 0L52 2L17 80", [17])
    '8' => letter(
      "M27 38C13 38 3 30 3 18C3 7 13 -1 27 -1C41 -1 51 7 51 18C51 30 41 38 27 38"
        + "C11 38 0 46 0 59C0 72 11 81 27 81C43 81 54 72 54 59C54 46 43 38 27 38",
      [27],
      ties: "M27 -12L27 19M27 59L27 92",
    )
    '9' => letter(
      "M10 79C14 80 17 81 21 81C43 81 54 63 54 35C54 11 43 -1 26 -1C11 -1 0 8 0 22C0 36 11 45 25 45"
        + "C38 45 49 38 53 26",
      [22],
      ties: "M26 -12L26 22",
    )
    '!' => letter("M2 0L2 41M2 76C5 76 5 80 2 80C-1 80 -1 76 2 76", [2], hooks: [Point(2.0, 0.0)])
    '¡' => letter("M2 80L2 39M2 0C5 0 5 4 2 4C-1 4 -1 0 2 0", [2], hooks: [Point(2.0, 0.0)])
    '?' => letter(
      "M0 10C5 3 13 -1 23 -1C37 -1 46 6 46 17C46 31 22 31 22 41M22 76C25 76 25 80 22 80"
        + "C19 80 19 76 22 76",
      [22],
      hooks: [Point(23.0, 0.0)],
    )
    '¿' => letter(
      "M46 70C41 77 33 81 23 81C9 81 0 74 0 63C0 49 24 49 24 39M24 0C27 0 27 4 24 4"
        + "C21 4 21 0 24 0",
      [23],
      hooks: [Point(24.0, 0.0)],
    )
    '&' => letter(
      "M80 80L19 32C12 26 9 22 9 16C9 5 19 -1 32 -1C45 -1 55 5 55 16C55 28 42 33 26 39"
        + "C10 45 0 51 0 62C0 74 12 81 28 81C52 81 70 68 77 43",
      [28],
      ties: "M32 -12L32 14M28 62L28 92",
    )
    '-' => letter("M0 44L42 44", [], hooks: [Point(21.0, 44.0)])
    '.' => letter("M2 76C5 76 5 80 2 80C-1 80 -1 76 2 76", [2])
    '♥' => letter(
      "M44 80C32 67 0 48 0 21C0 8 8 -1 19 -1C30 -1 38 10 44 28C50 10 58 -1 69 -1"
        + "C80 -1 88 8 88 21C88 48 56 67 44 80M18 14L44 48L70 14M16 30L44 60L72 30",
      [44],
    )
    'Á' => accented('A', acute)
    'É' => accented('E', acute)
    'Í' => accented('I', acute)
    'Ó' => accented('O', acute)
    'Ú' => accented('U', acute)
    'Ü' => accented('U', diaeresis)
    'Ñ' => accented('N', tilde)
    ' ' => letter("", [])
    else => panic("words have only the alphabet's characters")
  }
}

fn letter(path: Str, feet: [Int], ties: Str = "", hooks: [Point] = []) -> Glyph {
  Glyph {
    ink: strokes_of(path, pen_radius),
    ties: strokes_of(ties, least_paper / 2.0),
    feet: feet.map(x => Point(F64(x), foot_level)),
    hooks,
  }
}

// An accent is drawn about x = 0, with a pen of its own.
data Accent { path: Literal, radius: F64, hooks: List<Point> }

const acute = Accent { path: "M-5 -34L13 -47", radius: 9.5, hooks: [Point(12.0, -46.0)] }

const diaeresis = Accent {
  path: "M-19 -38L-19 -38M19 -38L19 -38",
  radius: 12.0,
  hooks: [Point(-19.0, -38.0), Point(19.0, -38.0)],
}

const tilde = Accent {
  path: "M-25 -35C-19 -47 -10 -45 0 -40C10 -35 19 -33 25 -45",
  radius: 8.0,
  hooks: [Point(-13.0, -43.0)],
}

fn accented(base: Char, accent: Accent) -> Glyph {
  plain = glyph_of(base)
  middle = Point((reach_of(plain.ink, Point(1.0, 0.0)) - pen_radius) / 2.0, 0.0)
  Glyph {
    ..plain,
    ink: plain.ink + stroke.moved(strokes_of(accent.path, accent.radius), middle),
    hooks: accent.hooks.map(hook => hook.plus(middle)),
  }
}
