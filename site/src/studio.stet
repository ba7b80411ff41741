// The banners that the person has.
import ./rules/designs

pub var garland = designs.first_garland()

pub fn choose(id: Int) { @garland.choose(id) }
