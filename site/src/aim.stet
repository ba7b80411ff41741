// The cut that's being lined up.
import ./rules/fold { Fold }

pub var folding = Fold.rosette

pub fn refold(way: Fold) { @folding = way }
