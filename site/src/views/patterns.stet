// Full-size patterns to print, which take the page's place on paper, and an SVG to download.
import icons { Icon }
import markup
import widgets/menus { Menu, MenuItem }
import ../rules/banner { Banner }
import ../rules/fold { hem_depth }
import ../rules/outline { path_of }
import ../rules/point { sheet_height, sheet_width }
import ../studio

var prints_all = false

action print(all: Bool) {
  restart if running

  @prints_all = all
  await next_draw()
  Window.print()
}

fn download() {
  picture: Html = """
    <svg xmlns="http://www.w3.org/2000/svg" width="{sheet_width}mm" height="{sheet_height}mm"
      viewBox="0 0 {sheet_width} {sheet_height}">
      <path fill="{studio.tissue.color}" d="{studio.sheet_path}"/>
    </svg>
    """

  Files.download(Files.from_bytes("papel-picado.svg", "image/svg+xml", picture.text()))
}

pub view PrintMenu() {
  <Menu>
    view label() { <Icon name={icons.printer}/>"Print" }
    <MenuItem on.click={print(false)}>"This banner's pattern"</MenuItem>
    <MenuItem on.click={print(true)}>"Patterns for the whole string"</MenuItem>
    <MenuItem on.click={download()}>"Download this banner as SVG"</MenuItem>
  </Menu>
}

pub view Patterns() {
  <div class="patterns">
    for hung in studio.garland.banners {
      if @prints_all or hung.id == studio.garland.chosen().id { <Pattern hung={hung}/> }
    }
  </div>
}

view Pattern(hung: Banner) {
  live path = path_of(hung.sheet().paper)

  <figure>
    <svg
      width="{sheet_width}mm"
      height="{sheet_height}mm"
      viewBox="0 0 {sheet_width} {sheet_height}"
      role="img"
      aria-label="Pattern"
    >
      <rect width={sheet_width} height={sheet_height} fill="#d9d9d9"/>
      <path d={@path} fill="white" stroke="black" stroke-width="0.25"/>
      <line
        x2={sheet_width}
        y1={hem_depth}
        y2={hem_depth}
        stroke="black"
        stroke-width="0.2"
        stroke-dasharray="2"
      />
    </svg>
    <figcaption>
      "Lay this on {hung.tissue.name} tissue, and cut out the gray. Turn the top edge over a string, and glue it at the dashed line. "
      "At full size it's {sheet_width} × {sheet_height} mm."
    </figcaption>
  </figure>
}
