// Words where they lie on the packet, and the blade that they make.
import ./grid { Mask }
import ./stroke { Stroke, each_cell }

// The blade goes through what `cut` covers, except where `spared` does.
pub data Stencil { cut: List<Stroke> = [], spared: List<Stroke> = [] }

// The paper that's meant to stay.
pub fn Stencil.paper(self) -> Mask {
  var paper = Mask.full()
  each_cell(@cut, cell => paper.remove(cell))
  each_cell(@spared, cell => paper.add(cell))
  paper
}
