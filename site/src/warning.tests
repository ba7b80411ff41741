import json
import test_tabs { BrowserTab, css, role, wait }
import ./rules/chisel { Chisel }
import ./rules/designs { Design, first_garland }
import ./rules/garland { Garland }
import ./rules/point { Point }
import ./rules/sheet { Cut }
import ./steps {
  Screen, cut_button, desktop, every_switch, findings, just_past_double_press, new_banner, notices,
  on_bench, open_page, others_check_time, phone, reading_time, saved_string, scroll_to, short_phone,
  string_of, take_chisel, tap_at, touch_at,
}

with test_tabs

const ring_drops = "Paper will drop from 2 others (9.3 cm²)."

// The first visit's five, a blank sheet with half a ring cut in it, and a whole one, which is
// chosen.
fn with_half_a_ring(frames: Int) -> Garland {
  var string = first_garland()
  string.add(Design.blank.runs())
  crescent = Chisel { shape: :crescent, at: Point(120.0, 90.0), length: 40 }
  string.set_sheet(string.chosen().sheet().outcome_of(Cut(:flat, crescent.outline())).kept)
  for _ in 0..frames { string.add(Design.frame.runs()) }
  string.add(Design.blank.runs())
  string
}

// A turn to 180° will close the ring. The bench has the focus.
fn aim_beside_ring(frames: Int = 0) -> BrowserTab {
  tab = open_page(saved: json.encode(with_half_a_ring(frames)), screen: desktop)
  tab.click("Flat")
  tap_at(tab, 120.0, 90.0)
  tab.click(every_switch)
  tab.type(role(:field, "Turn"), "165")
  tab.focus(css("#bench"))
  wait(others_check_time)
  expect findings(tab)[1] == "Nothing will drop from the others."
  tab
}

fn is_held_back(tab: BrowserTab) -> Bool {
  tab.is_disabled("Undo")
    and notices(tab)
      == ["Nothing was cut yet, since paper would drop from other banners. Look, and cut again."]
}

fn changed_count(before: Garland, tab: BrowserTab) -> Int {
  saved_string(tab).banners.count(hung => not before.banners.has(hung))
}

test "Enter cuts only once the warning has shown for half a second, and the notice then goes" {
  set_time_limit(240s)
  frames = each(0, 5)
  tab = aim_beside_ring(frames: frames)
  before = saved_string(tab)
  for delay in [100ms, 200ms, 300ms, 400ms] {
    tab.press_in(css("#bench"), "r")
    wait(delay)
    tab.press("enter")
    expect is_held_back(tab) and findings(tab)[1] == ring_drops and changed_count(before, tab) == 0
    if delay < 400ms {
      tab.click("Dismiss")
      tab.press_in(css("#bench"), "shift+r")
    }

    wait(reading_time)
  }

  tab.press("enter")
  expect changed_count(before, tab) == 7 + frames and notices(tab) == []
}

test "a quick click, a double click on Cut and a held Enter are each one blow, which is held back" {
  set_time_limit(240s)
  tab = aim_beside_ring()
  for way in ["click", "double click", "slow double click", "held Enter", "Enter held on Cut"] {
    for is_by_wheel in [false, true] {
      if is_by_wheel { tab.scroll_by(css("#bench"), 0.0, 300.0) } else { tab.press("r") }
      wait(100ms)
      match way {
        "click" => tap_at(tab, 120.0, 90.0)
        "double click" => tab.double_click(cut_button)
        "slow double click" => {
          wait(400ms)
          tab.click(cut_button)
          wait(480ms)
          tab.click(cut_button)
        }
        else => {
          tab.focus(if way == "held Enter" { css("#bench") } else { cut_button })
          tab.key_down("enter")
          for _ in 0..4 {
            wait(500ms)
            tab.key_repeat("enter")
          }

          tab.key_up("enter")
        }
      }

      expect (way, is_held_back(tab)) == (way, true) and findings(tab)[1] == ring_drops
      tab.click("Dismiss")
      tab.press_in(css("#bench"), "shift+r")
      wait(just_past_double_press)
    }
  }
}

test "a blow that drops nothing from the others cuts them all at once" {
  set_time_limit(120s)
  tab = open_page()
  tab.click(every_switch)
  tab.click("Fan")
  take_chisel(tab, "Round", 4)
  tap_at(tab, 14.0, 7.0)
  tab.press("right")
  wait(100ms)
  tab.press("enter")
  expect changed_count(first_garland(), tab) == 5 and notices(tab) == []
}

test "however a warning comes to be, having read the one before it doesn't count" {
  set_time_limit(240s)
  tab = open_page(saved: string_of([:blank, :daisy, :sun]))
  tab.click(every_switch)
  ways = [
    "switch", "bridge", "take back", "choice", "other tab", "size", "nudge", "drag", "fold", "add",
  ]
  for way in ways {
    wait(reading_time)
    match way {
      "switch" => for _ in 0..2 { tab.click(every_switch) }
      "bridge" => tab.click("Leave bridge 1")
      "take back" => tab.click("Take back")
      "choice" => tab.click("Orange banner")
      "other tab" => tab.store(:local, "garland", string_of([:blank, :sun]))
      "size" => tab.type(role(:field, "Size"), "42")
      "nudge" => tab.press_in(css("#bench"), "left")
      "drag" => tap_at(tab, 117.0, 90.0)
      "fold" => tab.click("Quarters")
      else => new_banner(tab, "Blank sheet")
    }

    before = tab.stored(:local, "garland")
    wait(400ms)
    tab.press_in(css("#bench"), "enter")
    is_whole = tab.stored(:local, "garland") == before
    expect (way, is_whole, notices(tab).size) == (way, true, 1)
    tab.click("Dismiss")
  }

  wait(reading_time)
  tab.press_in(css("#bench"), "enter")
  expect tab.is_disabled(cut_button)
}

// Some paragraph that has these words is wholly within a screen of this height.
fn can_read(tab: BrowserTab, words: Str, height: Int) -> Bool {
  lines = css("p", showing: words)
  tab.count(lines) > 0
    and tab.bounding_boxes(lines)
      .any(box => box.y >= 0.0 and box.y + box.height <= F64(height) + 1.0)
}

test "on a phone, the bench says that the blow cuts every banner, and what the others would lose" {
  set_time_limit(120s)
  screen = each(phone, short_phone)
  (tab, height) = (open_page(screen: screen), screen.height)
  tab.tap(css(".report label"))
  scroll_to(tab, 0.0)
  bench = tab.bounding_box(css("#bench"))
  scroll_to(tab, bench.y + bench.height - F64(height))
  touch_at(tab, 70.5, 75.5)
  wait(reading_time)
  expect ["cuts every banner", "97.0 cm²", "4 others"].all(words => can_read(tab, words, height))
  touch_at(tab, 89.0, 83.0)
  expect changed_count(first_garland(), tab) == 5
}

test "however the page is scrolled, a blow cuts if its warning can be read, and else shows it" {
  set_time_limit(240s)
  (width, height) = each((320, 568), (667, 375), (844, 390), (1366, 650))
  screen = Screen { width, height, is_touch: true }
  tab = open_page(saved: string_of([:blank, :blank]), screen: screen)
  tab.tap(css(".report label"))
  tab.focus(css("#bench"))
  for y in [0.0, 350.0, 9999.0] {
    scroll_to(tab, y)
    wait(reading_time)
    if not can_read(tab, "1 other", height) {
      tab.press("enter")
      wait(200ms)
      expect is_held_back(tab) and can_read(tab, "1 other", height)
      wait(reading_time)
    }

    tab.press("enter")
    expect tab.is_disabled(cut_button)
    tab.press("ctrl+z")
  }
}

test "wherever the chisel can be tapped, the switch and the others' loss can be read" {
  set_time_limit(240s)
  tab = open_page(saved: string_of([:blank, :blank]), screen: phone)
  tab.click(every_switch)
  for (width, height) in [(320, 568), (667, 375), (844, 390), (820, 1180), (1366, 650)] {
    tab.resize(width, height)
    for y in 0..900 by 150 {
      scroll_to(tab, F64(y))
      hub = tab.bounding_box(css("#bench")).y + on_bench(tab, 89.0, 83.0).1
      if 0.0 <= hub <= F64(height) {
        expect can_read(tab, "cuts every banner", height) and can_read(tab, "1 other", height)
      }
    }
  }
}

test "time that a warning spends covered, scrolled away or in a hidden tab doesn't count" {
  set_time_limit(120s)
  tab = open_page(saved: string_of([:blank, :blank]), screen: Screen {
    ..short_phone,
    is_touch: false,
  })

  tab.click(every_switch)
  for way in ["covered", "scrolled", "hidden"] {
    tab.focus(css("#bench"))
    tab.press("r")
    match way {
      "covered" => {
        tab.click("Fiesta")
        wait(reading_time)
        tab.press("escape")
      }
      "scrolled" => {
        scroll_to(tab, 9999.0)
        wait(reading_time)
        scroll_to(tab, 100.0)
      }
      else => {
        wait(500ms)
        tab.hide()
        wait(reading_time)
        tab.show()
      }
    }

    wait(200ms)
    tab.press_in(css("#bench"), "enter")
    expect (way, is_held_back(tab)) == (way, true)
    tab.click("Dismiss")
    tab.press_in(css("#bench"), "shift+r")
  }
}

test "the notice of a blow that was held back goes by itself, and Enter then cuts" {
  set_time_limit(120s)
  tab = open_page(screen: desktop)
  tab.click(every_switch)
  tab.press_in(css("#bench"), "enter")
  expect is_held_back(tab)
  wait(4s)
  expect is_held_back(tab)
  wait(3s)
  expect notices(tab) == [] and tab.stored(:local, "garland") is none
  tab.press("enter")
  expect changed_count(first_garland(), tab) == 5
}
