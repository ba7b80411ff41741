// Says how much paper some cells are.
import ../rules/grid { in_square_mm }

pub fn area_of(cells: Int) -> Text {
  area = in_square_mm(cells)
  if area < 100.0 { "{area.ceil().to_fixed(0)} mm²" } else { "{(area / 100.0).to_fixed(1)} cm²" }
}

expect area_of(1) == "1 mm²" and area_of(1000) == "2.5 cm²"
