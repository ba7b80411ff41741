import test_tabs { css }
import ../rules/point { Point }
import ../rules/polygon { cells_inside }
import ../steps { new_banner, open_page, take_chisel, tap_at }

with test_tabs

// The area inside each of a path's outlines, in whole square centimeters.
fn areas(path: Str) -> List<Int> {
  path.replace("M", "").split('Z').list().filter(part => not part.is_empty()).map(part => {
    corners = part.split('L').list().map(pair => {
      numbers = pair.words().list().filter_map(word => word.to_float())
      Point(numbers[0], numbers[1])
    })

    (cells_inside(corners).size + 200) / 400
  })
}

test "the pattern and the download have the cuts that were made, at full size" {
  set_time_limit(120s)
  tab = open_page()
  new_banner(tab, "Blank sheet")
  tab.click("Half")
  take_chisel(tab, "Tooth", 40)
  tap_at(tab, 40.0, 60.0)
  tab.click("Cut")
  tap_at(tab, 70.0, 140.0)  // This cut is only lined up.

  tab.click("Print")
  tab.click("Download this banner as SVG")
  tab.set_printing(true)
  path = tab.attribute(css(".patterns path"), "d") else panic("a pattern has a path")
  expect areas(path) == [24 * 18, 8, 8]
  expect tab.downloads()[0].text().contains("d=\"{path}\"")
  expect (tab.bounding_box(css(".patterns svg")).width - 240.0 / 25.4 * 96.0).abs() < 1.0
  expect not tab.is_visible(css("#bench"))
}

test "there's a pattern for each banner, or for just the chosen one" {
  set_time_limit(120s)
  tab = open_page()
  tab.click("Green banner")
  tab.click("Print")
  tab.click("Patterns for the whole string")
  tab.set_printing(true)
  expect tab.texts(css("figcaption")).size == 5
  tab.set_printing(false)
  tab.click("Print")
  tab.click("This banner's pattern")
  tab.set_printing(true)
  expect tab.texts(css("figcaption")).map(words => words.contains("green tissue")) == [true]
}
