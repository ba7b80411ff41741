import test_tabs { css, wait }
import ./steps {
  bench_color, findings, mark_of, open_page, opened_at, opened_at_daisy, past_double_press,
  take_chisel, tap_at,
}

with test_tabs

test "a cut is previewed in all eight layers, and then made in them" {
  set_time_limit(120s)
  tab = open_page()
  take_chisel(tab, "Round", 12)
  tap_at(tab, 70.0, 76.0)
  places = [
    (70.0, 76.0), (170.0, 76.0), (70.0, 116.0), (170.0, 116.0), (100.0, 46.0), (140.0, 46.0),
    (100.0, 146.0), (140.0, 146.0),
  ]
  expect findings(tab) == ["Nothing will drop."]
  expect places.all(((x, y)) => opened_at(tab, x, y) == "blade")

  wait(past_double_press)
  tap_at(tab, 70.0, 76.0)
  wait(2s)
  expect places.all(((x, y)) => opened_at(tab, x, y) == "hole")
  expect opened_at(tab, 50.0, 116.0) == "pink"
  expect tab.is_disabled("Cut")
}

test "what's marked as dropping is what drops" {
  set_time_limit(120s)
  tab = open_page()
  expect opened_at_daisy(tab) == "dropping" and opened_at(tab, 200.0, 120.0) == "pink"
  expect mark_of(bench_color(tab, 79.0, 88.0)) == "dropping"
  tab.click("Cut and let it drop")
  wait(2s)
  expect opened_at_daisy(tab) == "hole" and opened_at(tab, 200.0, 120.0) == "pink"
}

test "the preview follows a change of fold" {
  set_time_limit(120s)
  tab = open_page()
  expect tab.texts(css(".drop strong")) == ["1 piece will drop"]
  tab.click("Flat")
  expect tab.texts(css(".safe")) == ["Nothing will drop."]
  expect opened_at_daisy(tab) == "pink"
}
