import json
import test_tabs { BrowserTab, css, role, wait }
import ../rules/block { Block }
import ../rules/designs { Design, first_garland }
import ../rules/garland { Garland }
import ../rules/grid { Mask, cell_at }
import ../rules/outline { path_of }
import ../rules/point { Point }
import ../rules/samples { blank_runs, block_of }
import ../rules/spelling
import ../steps {
  aim_words, bench_color, chosen, desktop, findings, narrow_window, new_banner, notices, on_bench,
  open_page, opened_at, order, past_double_press, picture_of, reload, rest_finger_at, saved_paper,
  saved_string, settings, start_drag, take_chisel, tap_at, touch_at,
}

with test_tabs

const spell = "Spell it along the string"

// The sheet that's left by these words, if nothing drops.
fn paper_around(words: Block, x: F64, y: F64, size: Int, angle: Int = 0) -> Mask {
  Mask.full().without(words.placed(Point(x, y), size, angle: angle).blade())
}

test "a name is previewed with its ties, cut, printed, and undone in one step" {
  set_time_limit(120s)
  tab = open_page()
  aim_words(tab, "sofía", "Holes", 30)
  expect findings(tab) == ["Nothing will drop."]

  // These are the O's side, its middle and its lower tie.
  expect [89.0, 99.0].map(x => opened_at(tab, x, 97.0)) == ["blade", "purple"]
  expect opened_at(tab, 99.3, 109.0) == "purple"

  tab.click("Cut")
  meant = paper_around(block_of("SOFÍA", :holes), 120.0, 90.0, 30)
  is_as_meant = saved_paper(tab) == meant
  expect is_as_meant

  tab.click("Print")
  tab.click("Download this banner as SVG")
  path = path_of(meant)
  is_shown = picture_of(tab, "Purple") == path
    and tab.attribute(css(".patterns path"), "d") == path
    and tab.downloads()[0].text().contains(path)
  expect is_shown

  tab.click("Undo")
  expect saved_string(tab).chosen().runs.value == blank_runs
}

test "a greeting stands in its windows, and a reload brings it back" {
  set_time_limit(120s)
  tab = open_page()
  aim_words(tab, "¡FELIZ\nCUMPLEAÑOS\nJOSÉ!", "Paper", 20)
  expect findings(tab) == ["Nothing will drop."]
  tab.click("Cut")
  greeting = block_of("¡FELIZ\nCUMPLEAÑOS\nJOSÉ!", :paper)
  is_as_meant = saved_paper(tab) == paper_around(greeting, 120.0, 90.0, 20)
  expect is_as_meant

  tab.click("Undo")
  tab.focus(css("#bench"))
  for key in ["left", "shift+down", "r"] { tab.press(key) }
  reload(tab)
  expect settings(tab) == "Flat, Words, 20 mm, 15°, 2 mm"
  expect tab.value("Your words") == "¡FELIZ\nCUMPLEAÑOS\nJOSÉ!"
  expect tab.attribute("Paper", "aria-pressed") == "true"
  tab.click("Cut")
  is_in_place = saved_paper(tab) == paper_around(greeting, 119.0, 90.5, 20, angle: 15)
  expect is_in_place
}

fn cannot_cut(tab: BrowserTab) -> Bool {
  tab.press_in(css("#bench"), "enter")
  tab.is_disabled("Cut")
    and tab.is_disabled(spell)
    and saved_string(tab).chosen().runs.value == blank_runs
}

test "typing sets off no shortcut, and words with trouble can't be cut" {
  set_time_limit(120s)
  tab = open_page()
  aim_words(tab, "", "Holes", 30)
  tab.focus("Your words")
  for key in ["b", "a", "r", "enter", "shift+r", "[", "5", "]", "]"] { tab.press(key) }
  expect tab.value("Your words") == "bar\nR[5]]"
  expect settings(tab) == "Flat, Words, 30 mm, 0°, 2 mm"

  // The box has its own Undo and Redo.
  tab.click("Green")
  tab.click("Undo")
  for key in ["ctrl+z", "ctrl+shift+z"] {
    tab.press_in("Your words", key)
    expect chosen(tab) == "Purple banner"
  }

  for (typed, message) in [
    ("bar [5]", "You can't cut “[” or “]”."),
    ("abcdefghijklmnopq", "Line 1 has 17 characters, and the most is 16."),
    ("a\nb\nc\nd", "There are 4 lines, and the most is 3."),
  ] {
    tab.type("Your words", typed)
    expect tab.texts(css("#words-trouble, .finding")) == [message, message] and cannot_cut(tab)
  }

  tab.type("Your words", "   ")
  expect findings(tab) == ["Type some words to cut."] and cannot_cut(tab)
  tab.type("Your words", "n\u{303}")
  expect findings(tab) == ["Nothing will drop."] and not tab.is_visible(css("#words-trouble"))
}

test "words start upright, and they and the chisel each keep their size and turn" {
  set_time_limit(120s)
  tab = open_page()
  take_chisel(tab, "Round", 5, angle: 40)
  tab.click("Words")
  expect settings(tab) == "Rosette, Words, 30 mm, 0°, 2 mm" and tab.is_focused("Your words")
  tab.type(role(:field, "Size"), "12")
  tab.press_in(css("#bench"), "[")
  tab.click("Petal")
  expect settings(tab) == "Rosette, Petal, 5 mm, 40°, 2 mm" and not tab.is_visible("Your words")
  expect tab.value(role(:field, "Size")) == "5"
  reload(tab)
  tab.click("Words")
  expect settings(tab) == "Rosette, Words, 12 mm, 0°, 2 mm"
}

test "on a phone, a finger drags the words by any part, and a tap cuts them" {
  set_time_limit(120s)
  tab = open_page(screen: narrow_window)
  aim_words(tab, "ana", "Paper", 30)
  expect not tab.overflows_horizontally(css("html"))
  rest_finger_at(tab, 150.0, 100.0)
  to = on_bench(tab, 160.0, 60.0)
  tab.finger_move(css("#bench"), to.0, to.1)
  tab.finger_up()
  wait(past_double_press)
  touch_at(tab, 160.0, 60.0)
  is_moved = saved_paper(tab) == paper_around(block_of("ANA", :paper), 130.0, 50.0, 30)
  expect is_moved
}

test "words show faintly where there's no paper under them" {
  set_time_limit(120s)
  tab = open_page()
  aim_words(tab, "I", "Holes", 60)
  tap_at(tab, 60.0, 170.0)
  expect bench_color(tab, 63.0, 186.0).a == 255 and bench_color(tab, 75.0, 186.0).a == 0
}

test "a save from before there were words opens as it was" {
  set_time_limit(120s)
  string = json.encode(Garland(:orange, Design.marigold.runs()))
  tab = open_page(saved: string)
  tab.store(
    :local,
    "bench",
    `{"fold":"rosette","neck_limit":5,"shape":"crescent","at":{"x":85,"y":75},"length":30,"angle":40}`,
  )
  reload(tab)
  expect settings(tab) == "Rosette, Crescent, 30 mm, 40°, 5 mm"
  expect tab.texts(css(".drop")) == ["1 piece will drop (13.0 cm²)."]
  expect tab.texts(css(".neck strong")) == ["16 thin necks", "260 thin necks"]
  is_kept = tab.stored(:local, "garland") == string
  expect is_kept
}

const mirror_warning = "The sheet is folded, so some copies will be mirrored. Unfold"

test "a fold mirrors the words, with a warning that offers to unfold" {
  set_time_limit(120s)
  tab = open_page()
  aim_words(tab, "LUZ", "Holes", 20)
  tab.click("Half")
  wait(past_double_press)  // The next tap is on the same pixel as the last.
  tap_at(tab, 60.0, 90.0)
  expect findings(tab) == ["Nothing will drop.", mirror_warning]
  tab.click("Cut")
  left = paper_around(block_of("LUZ", :holes), 60.0, 90.0, 20)
  both = saved_paper(tab)
  is_mirrored = List
    .filled_by(480 * 360, cell => (cell % 480, cell / 480))
    .all(((x, y)) => both.has(cell_at(x, y)) == left.has(cell_at(min(x, 479 - x), y)))
  expect is_mirrored

  tab.click("Undo")
  tab.click("Unfold")
  expect settings(tab) == "Flat, Words, 20 mm, 0°, 2 mm" and findings(tab) == ["Nothing will drop."]
  tab.click("Cut")
  is_single = saved_paper(tab) == left
  expect is_single
}

test "words that run off the sheet can drop a corner, which is offered a bridge" {
  set_time_limit(120s)
  tab = open_page()
  aim_words(tab, "I", "Holes", 60)
  take_chisel(tab, "Straight", 90)
  tap_at(tab, 20.0, 135.0)
  tab.click("Cut")
  take_chisel(tab, "Words", 60, angle: 90)
  tap_at(tab, 10.0, 120.0)
  expect tab.texts(css(".drop strong, .caution"))
    == ["1 piece will drop", "The words run off the packet."]
  expect opened_at(tab, 8.0, 170.0) == "dropping" and opened_at(tab, 8.0, 100.0) == "purple"
  tab.click("Leave bridge 1")
  tab.click("Cut")
  expect Point(8.0, 170.0).is_on(saved_paper(tab)) and opened_at(tab, 33.0, 120.0) == "hole"
}

test "over an old hole, words put no paper back" {
  set_time_limit(120s)
  tab = open_page()
  aim_words(tab, "HOLA", "Paper", 30)
  take_chisel(tab, "Round", 60)
  tab.click("Cut")
  holed = saved_paper(tab)
  tab.click("Words")

  // The O and the L lie wholly in the hole.
  expect findings(tab) == ["Nothing will drop."]
  tab.click("Cut")
  blade = block_of("HOLA", :paper).placed(Point(120.0, 90.0), 30).blade()
  is_only_cut = saved_paper(tab) == holed.without(blade)
  expect is_only_cut
}

test "a letter whose tie is over a hole is striped, and Take back leaves the other ties" {
  set_time_limit(120s)
  tab = open_page()
  aim_words(tab, "HOLA", "Paper", 30)
  take_chisel(tab, "Round", 8)
  tap_at(tab, 106.0, 111.0)
  tab.click("Cut")
  tap_at(tab, 120.0, 90.0)
  tab.click("Words")
  tab.click("Leave bridge 1")
  tab.click("Take back")

  // A change to the words clears the bridges too.
  tab.click("Leave bridge 1")
  tab.type("Your words", "hola")
  expect tab.texts(css(".drop strong")) == ["1 piece will drop"]
  (on_o, on_l) = (Point(96.0, 90.0), Point(128.0, 90.0))
  expect [on_o, on_l].map(at => opened_at(tab, at.x, at.y)) == ["dropping", "purple"]
  tab.click("Cut and let it drop")
  expect not on_o.is_on(saved_paper(tab)) and on_l.is_on(saved_paper(tab))
}

test "words are spelled along the string whatever the fold, if they fit, with one Undo" {
  set_time_limit(120s)
  tab = open_page()
  take_chisel(tab, "Words", 12, angle: 90)
  tab.type("Your words", "Mis 15")
  tab.click(spell)
  expect order(tab) == "Pink Purple Pink Yellow Green Blue Purple Orange Yellow Green Blue"
  expect tab.name_of(css(".rack li:nth-of-type(2) [aria-pressed=true]")) == "Purple banner"
  var meant = first_garland()
  spelling.spell(edit meant, ['M', 'I', 'S', ' ', '1', '5'], :holes)
  is_spelled = saved_string(tab) == meant
    and meant.banners[4].runs.value == Design.frame.runs()
    and [meant.banners[0]] + meant.banners[7..] == first_garland().banners
  expect is_spelled

  // The 1's flag is on its left.
  one = meant.banners[5].sheet().paper
  expect not Point(113.0, 88.0).is_on(one) and Point(113.0, 120.0).is_on(one)

  wait(past_double_press)
  tab.click(spell)
  expect notices(tab) == ["Nothing was added: 6 places are needed on the string, and 1 is free."]
  expect tab.count(css(".thumbnail")) == 11
  tab.click("Undo")
  is_undone = saved_string(tab) == first_garland()
  expect is_undone and tab.is_disabled("Undo")
}

test "a double click spells once, in the chosen style, and another tab sees it" {
  set_time_limit(120s)
  (tab, other) = (open_page(), open_page())
  tab.click("Words")
  tab.type("Your words", "a\nñ")
  tab.click("Paper")
  tab.double_click(spell)
  wait(300ms)
  var meant = first_garland()
  spelling.spell(edit meant, ['A', ' ', 'Ñ'], :paper)
  is_spelled = saved_string(tab) == meant
  expect is_spelled and order(other) == order(tab) and not other.is_visible("Your words")
}

test "ties are warned of as necks, which for many letters waits until a drag ends" {
  set_time_limit(120s)
  tab = open_page()
  (typed, count, in_motion) = each(("OO", 4, 1), ("OOOOOO\nOOOOOO\nOOOOO", 34, 0))
  aim_words(tab, typed, "Holes", 20)
  tab.type(role(:field, "Under"), "3")
  expect tab.count(css(".neck.new")) == 1
  start_drag(tab, (125.0, 90.0), (135.0, 95.0))
  expect tab.count(css(".neck.new")) == in_motion and tab.is_visible("Nothing will drop.")
  tab.pointer_up()
  expect tab.count(css(".neck.new")) == 1
    and tab.texts(css(".neck.new strong"))[0] == "{count} thin necks"
}

test "the red heart is cut and spelled just as ♥ is" {
  set_time_limit(240s)
  style = each("Holes", "Paper")
  tab = open_page()
  aim_words(tab, "", style, 30)
  var saves = List<Text?>()
  for typed in ["I ♥ U", "I \u{2764}\u{fe0f} U", "I \u{2764} U"] {
    tab.type("Your words", typed)
    expect findings(tab) == ["Nothing will drop."]
    for control in ["Cut", spell] { tab.click(control) }
    expect tab.count(css(".thumbnail")) == 11
    saves.push(tab.stored(:local, "garland"))
    for _ in 0..2 { tab.click("Undo") }
  }

  are_same = saves.all(save => save == saves[0])
  expect are_same
}

test "a bridge in words stays if their style or tool is pressed again, and goes if it changes" {
  set_time_limit(120s)
  tab = open_page(screen: desktop)
  new_banner(tab, "Blank sheet")
  tab.click("Flat")
  take_chisel(tab, "Round", 8)
  tap_at(tab, 106.0, 111.0)
  tab.click("Cut")
  tap_at(tab, 120.0, 90.0)
  take_chisel(tab, "Words", 30)
  tab.type("Your words", "HOLA")
  tab.click("Paper")
  for (same, other) in [("Paper", "Holes"), ("Words", "Round")] {
    expect findings(tab)[0] == "1 piece will drop (4.6 cm²)." and not tab.is_visible("Take back")
    tab.click("Leave bridge 1")
    tab.click(same)
    expect findings(tab)[0] == "Nothing will drop." and tab.is_visible("Take back")
    for control in [other, same] { tab.click(control) }
  }

  expect findings(tab)[0] == "1 piece will drop (4.6 cm²)." and not tab.is_visible("Take back")
}
