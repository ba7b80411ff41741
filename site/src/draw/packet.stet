// Draws the folded sheet as it lies on the bench.
import browser
import ../rules/fold { Crease, Fold, hem_depth }
import ../rules/outline { path_data }
import ../rules/point { Point, sheet_width }
import ./canvas { Pen, dim, fill, segment, stroke, write }

// Takes a drawing of the open sheet, and folds it up by making it once for each layer.
pub fn in_each_layer(pen: Pen, way: Fold, draw: fn()) {
  creases = way.creases()
  pen.save()
  pen.clip(Path2D(path_data([way.corners()])), :nonzero)
  for layer in 0..way.layer_count() {
    pen.save()

    // Each bit of a layer's number says whether it was turned over at one crease.
    for i, crease in reverse creases {
      if (layer >> i) % 2 == 1 { mirror(pen, crease) }
    }

    draw()
    pen.restore()
  }

  pen.restore()
}

fn mirror(pen: Pen, crease: Crease) {
  pen.translate(crease.from.x, crease.from.y)
  pen.rotate(2.0 * crease.to.minus(crease.from).direction())
  pen.scale(1, -1)
  pen.translate(-crease.from.x, -crease.from.y)
}

// Tissue lets light through, so a place with fewer layers looks fainter.
pub fn draw_paper(pen: Pen, way: Fold, paper: Path2D, color: Str) {
  in_each_layer(pen, way, () => {
    pen.global_alpha = 1.0 - F64(0.02).pow(1.0 / F64(way.layer_count()))
    draw_sheet(pen, paper, color)
  })
}

// One layer, with its hem a little paler.
pub fn draw_sheet(pen: Pen, paper: Path2D, color: Str) {
  fill(pen, paper, color)
  pen.save()
  pen.global_composite_operation = :source_atop
  pen.fill_style = "#ffffff40"
  pen.fill_rect(0, 0, sheet_width, hem_depth)
  pen.restore()
}

pub fn draw_hanging_edge(pen: Pen, width: F64, pixel: F64) {
  stroke(
    pen,
    segment(Point(-12.0 * pixel, 0.0), Point(width + 12.0 * pixel, 0.0)),
    canvas.cream,
    2.0 * pixel,
  )
}

// Shows where the packet is on the open sheet.
pub fn draw_border(pen: Pen, way: Fold, pixel: F64) {
  stroke(pen, Path2D(path_data([way.corners()])), "#170f2e88", pixel, dash: 4.0 * pixel)
}

// Says which of the packet's sides is the hanging edge, and which are folds.
pub fn label_sides(pen: Pen, way: Fold, pixel: F64) {
  corners = way.corners()
  draw_hanging_edge(pen, corners[1].x, pixel)
  write(pen, "hanging edge", Point(corners[1].x / 2.0, -14.0 * pixel), dim, pixel)
  if way.halvings >= 1 { label_fold(pen, corners[1], corners[2], pixel) }
  if way.halvings >= 2 { label_fold(pen, corners[3], corners[0], pixel) }
  if way.is_folded_up { label_fold(pen, corners[2], corners[3], pixel) }
}

fn label_fold(pen: Pen, from: Point, to: Point, pixel: F64) {
  radians = to.minus(from).direction()
  outward = Point(0.0, -pixel).turned(radians)
  beside = outward.times(4.0)
  stroke(pen, segment(from.plus(beside), to.plus(beside)), dim, pixel, dash: 5.0 * pixel)
  slope = if from.y == to.y { 0.0 } else { radians }
  write(pen, "fold", from.toward(to, 0.5).plus(outward.times(16.0)), dim, pixel, radians: slope)
}
