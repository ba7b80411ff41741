import test_tabs { css }
import ../rules/chisel { Chisel }
import ../rules/necks { find_necks }
import ../rules/point { Point }
import ../rules/samples { sheet_of }
import ../rules/sheet { Cut }
import ../steps { Screen, aim_at_marigold, bench_color, laptop, mark_of, open_page, opened_at }

// Where the new necks and the older ones are on the open sheet, after `aim_at_marigold`.
fn neck_places() -> (List<Point>, List<Point>) {
  tool = Chisel { shape: :crescent, at: Point(85.0, 75.0), length: 30, angle: 40 }
  outcome = sheet_of(:marigold).outcome_of(Cut(:rosette, tool.outline()))
  thin = find_necks(outcome.kept.paper, 5.0)
  (
    thin.filter(neck => neck.is_beside(outcome.chips)).map(neck => neck.narrowest.middle()),
    thin.filter(neck => not neck.is_beside(outcome.chips)).map(neck => neck.narrowest.middle()),
  )
}

test "on every tissue, this cut's necks are ringed, and the older ones only dotted" with test_tabs {
  set_time_limit(240s)
  (fresh, older) = neck_places()
  in_lattice = older.filter(at => at.x < 45.0 and 35.0 < at.y < 60.0)
  expect fresh.size == 16 and in_lattice.size > 3

  tab = open_page(screen: Screen { ..laptop, pixel_ratio: 2.0 })
  aim_at_marigold(tab)
  expect tab.texts(css(".neck.new")) == ["This cut leaves 16 thin necks, down to 1 mm."]
  expect tab.texts(css(".neck.old")) == ["The paper already has 260 thin necks, down to 3 mm."]
  for tissue in ["Pink", "Orange", "Yellow", "Green", "Blue", "Purple"] {
    tab.click(tissue)
    expect fresh.all(at => opened_at(tab, at.x + 4.7, at.y) == "new neck")
    expect in_lattice.all(at => opened_at(tab, at.x, at.y) == "old neck")

    // On the bench the layers' dots overlap, so only some are whole.
    expect in_lattice.any(at => mark_of(bench_color(tab, at.x, at.y)) == "old neck")

    // Two of the new necks are in the packet's top layer. Their rings cross the blade.
    on_top = fresh.filter(at => at.x < at.y + 24.0 and at.y < 96.0)
    expect on_top.count(at => mark_of(bench_color(tab, at.x + 2.8, at.y)) == "new neck") == 2

    // Four older necks meet at (18.5, 43.5), and the lattice beside them still shows.
    expect opened_at(tab, 18.5, 48.5) == tissue.lower_ascii()
    expect opened_at(tab, 22.5, 47.5) == "hole"
  }
}

test "the help explains both marks" with test_tabs {
  set_time_limit(120s)
  tab = open_page()
  tab.click("Help")
  expect ["blue and white ring", "white dot"].all(mark => tab.has_text(css(".help"), mark))
}
