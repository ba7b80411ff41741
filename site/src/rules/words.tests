fn lines_of(typed: Str) -> List<Text> {
  read(typed).words.lines.map(line => line.map(c => "{c}").join(""))
}

fn message_for(typed: Str) -> Text { read(typed).trouble?.message() else "" }

test "small letters become capitals, and every allowed character is taken" {
  expect lines_of("abcdefghijklmnop\nqrstuvwxyz\náéíóúüñ")
    == ["ABCDEFGHIJKLMNOP", "QRSTUVWXYZ", "ÁÉÍÓÚÜÑ"]
  expect lines_of("0123456789\n¡!¿? &-.♥\nÁÉÍÓÚÜÑ") == ["0123456789", "¡!¿? &-.♥", "ÁÉÍÓÚÜÑ"]
}

test "an accent that's typed separately joins its letter, and they count as one" {
  expect lines_of("n\u{303}".repeat(16)) == ["Ñ".repeat(16)]
  expect lines_of("a\u{301}E\u{301}u\u{308}") == ["ÁÉÜ"]
}

test "the red heart counts as one character, and other hearts are refused by name" {
  heart = each("\u{2764}\u{fe0f}", "\u{2764}")
  expect lines_of("I {heart} U") == ["I ♥ U"]
  expect lines_of(heart.repeat(16)) == ["♥".repeat(16)]
  expect message_for(heart.repeat(17)) == "Line 1 has 17 characters, and the most is 16."
  other = each("💙", "\u{2764}\u{fe0f}\u{200d}🔥", "\u{2764}\u{200d}🩹", "\u{2763}\u{fe0f}")
  expect message_for("{heart}{other}") == "You can't cut “{other}”."
}

test "empty lines, and spaces at a line's ends, don't count" {
  expect lines_of("\n  a  b \n\n \r\nc\n   abcdefghijklmnop   \n\n")
    == ["A  B", "C", "ABCDEFGHIJKLMNOP"]
  blank = each("", "   ", " \n\n \n \n")
  expect lines_of(blank) == [] and message_for(blank) == ""
}

test message_for {
  "a, b"                     => "You can't cut “,”."
  "bar [5] [6]"              => "You can't cut “[” or “]”."
  "ßıç"                      => "You can't cut “ß”, “ı” or “ç”."
  "x\u{301} n\u{303}\u{303}" => "You can't cut “x\u{301}” or “ñ\u{303}”."
  "\ta\u{a0}"                => "You can't cut a tab or the unseen U+00A0."
  "()[]<>+=*/"               => "You can't cut “(”, “)”, “[”, “]”, “<”, “>”, “+”, “=” or 2 more."
  "a\n\nabcdefghijklmnopq"   => "Line 3 has 17 characters, and the most is 16."
  "abcdefgh ijklmnop"        => "Line 1 has 17 characters, and the most is 16."
  "a\nb\nc\nd"               => "There are 4 lines, and the most is 3."
}

test "whatever is typed, the words have only characters that can be cut" (typed: Text) {
  expect read(typed).words.characters().all(c => alphabet.has(c))
}

test "a line break is spelled as a space" {
  expect read("a b\n\n c").words.characters() == ['A', ' ', 'B', ' ', 'C']
}

type Key = heart(is_red: Bool, drawn_as: Drawn) | letter | space | line_break | stranger
type Drawn = plain | emoji | text

test "however a keyboard writes its hearts, the text reads as it does with ♥" (keys: List<Key>) {
  var typed = "", plain = ""
  for key in keys {
    character = match key {
      :heart(_, _) => "♥"
      :letter => "ñ"
      :space => " "
      :line_break => "\n"
      :stranger => "\u{2764}\u{fe0f}\u{200d}🔥"
    }

    plain.add(character)
    if key is :heart(is_red, drawn_as) {
      typed.add(if is_red { "\u{2764}" } else { "♥" })
      typed.add(match drawn_as {
        :plain => ""
        :emoji => "\u{fe0f}"
        :text => "\u{fe0e}"
      })
    } else {
      typed.add(character)
    }
  }

  expect read(typed) == read(plain)
}
