// What the bench and the open sheet share: a canvas that fits paper into its room, and is painted
// again whenever what it shows changes.
import browser
import ../aim
import ../draw/canvas { Pen }
import ../draw/framing { Framing }
import ../preview
import ../rules/banner { Tissue }
import ../rules/fold { Fold }
import ../rules/necks { Neck }
import ../rules/point { Point }
import ../studio

// The banner on the bench, and the marks of the cut that's being lined up.
pub data Scene {
  fold: Fold,
  tissue: Tissue,
  sheet_path: Text,
  chips_path: Text,
  loose_path: Text,
  offers_path: Text,
  new_necks: List<Neck>,
  old_necks: List<Neck>,
}

live scene = Scene {
  fold: aim.folding,
  tissue: studio.tissue,
  sheet_path: studio.sheet_path,
  chips_path: preview.chips_path,
  loose_path: preview.loose_path,
  offers_path: preview.offers_path,
  new_necks: preview.new_necks,
  old_necks: preview.marked_old_necks,
}

// The pen draws in the paper's millimeters, on a canvas that has just been wiped.
pub data Painting { pen: Pen, frame: Framing, scene: Scene }

// `margin` is in pixels, and `extra` is whatever this canvas shows besides the scene.
pub helper easel<Extra: Copy + Equal + Owned>(
  paper_size: Point,
  margin: F64,
  extra: Extra,
  on.paint: Painting,
) {
  var mounted: HTMLCanvasElement? = none
  var size = Point(0.0, 0.0)
  pub live frame = Framing(@size, paper_size, margin)

  pub fn mount(element: HTMLCanvasElement) {
    @mounted = element
    ResizeObserver(_ => @size = canvas.size_of(element)).observe(element)
  }

  task repaint {
    restart on @frame, @scene, extra

    await next_draw()
    element = @mounted else return
    on.paint(Painting { pen: canvas.paper_pen(element, @frame), frame: @frame, scene: @scene })
  }
}
