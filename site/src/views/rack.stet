// The banners in a row, to choose from and put in order, and the menu that adds one.
import icons { Icon }
import extra/sortable { Sortable }
import widgets/menus { Menu, MenuItem }
import ../rules/banner { Banner }
import ../rules/designs { Design }
import ../rules/garland { most_banners }
import ../rules/outline { path_of }
import ../rules/point { sheet_height, sheet_width }
import ../studio

pub fn name_of(hung: Banner) -> Text { "{hung.tissue.label} banner" }

pub view Rack() {
  <section class="rack panel">
    <h2>
      "On your string "
      <small>
        "{studio.garland.banners.size} of {most_banners} banners. Pick one to cut, or drag to reorder."
      </small>
    </h2>
    <Sortable
      items={studio.garland.banners}
      id={hung => hung.id}
      name={name_of}
      label="Banners"
      flow={:across}
      on.move={studio.move(value.id, value.to.index)}
    >
      view row(hung) {
        <button
          class="plain thumbnail"
          aria-label={name_of(hung)}
          aria-pressed={hung.id == studio.garland.chosen().id}
          on.click={studio.choose(hung.id)}
        >
          <Thumbnail hung={hung}/>
        </button>
      }
    </Sortable>
  </section>
}

pub view Thumbnail(hung: Banner) {
  live path = path_of(hung.sheet().paper)

  <svg viewBox="0 0 {sheet_width} {sheet_height}" aria-hidden="true">
    <path d={@path} fill={hung.tissue.color}/>
  </svg>
}

pub view NewBanner() {
  <Menu class="primary" disabled={studio.garland.is_full()}>
    view label() {
      <Icon name={icons.plus}/>
      if studio.garland.is_full() { "String is full" } else { "New banner" }
    }

    for design in Design.all {
      <MenuItem on.click={studio.add(design.runs())}>{design.label}</MenuItem>
    }
    <MenuItem on.click={studio.add(studio.garland.chosen().runs.value)}>
      "Copy of this banner"
    </MenuItem>
  </Menu>
}
