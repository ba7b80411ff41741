// Small pictures of the other banners that a blow would harm. Pressing one brings it to the bench.
import ../draw/marks { cobalt, dark_red, salmon, white }
import ../others
import ../rules/point { sheet_height, sheet_width }
import ../studio
import ./area { area_of }

pub view LossPictures() {
  <div class="others">
    for loss in others.losses {
      <Picture
        place={loss.place}
        warning="{loss.pieces.with_noun("piece", "pieces")} will drop ({area_of(loss.area)})"
      >
        <pattern id="stripes-{loss.place}" width="20" height="20" patternUnits="userSpaceOnUse">
          <rect width="20" height="20" fill={dark_red}/>
          <path d="M-10 20L10 0M0 30L30 0" stroke={salmon} stroke-width="4"/>
        </pattern>

        // The white rim makes even a crumb show among the holes of lace.
        <path
          d={loss.loose_path}
          fill="none"
          stroke={white}
          stroke-width="14"
          stroke-linejoin="round"
        />
        <path
          class="loose"
          d={loss.loose_path}
          fill="url(#stripes-{loss.place})"
          stroke={dark_red}
          stroke-width="5"
        />
      </Picture>
    }
  </div>
}

pub view NeckPictures() {
  <div class="others">
    for thinning in others.thinnings {
      <Picture
        place={thinning.place}
        warning={thinning.necks.size.with_noun("thin neck", "thin necks")}
      >
        // A line of no length is drawn as its round ends.
        spots =
          thinning.necks.map(neck => neck.narrowest.middle()).map(at => "M{at.x} {at.y}h0").join("")
        <path d={spots} stroke={white} stroke-width="24" stroke-linecap="round"/>
        <path class="necks" d={spots} stroke={cobalt} stroke-width="16" stroke-linecap="round"/>
      </Picture>
    }
  </div>
}

view Picture(place: Int, warning: Str, children: view()) {
  hung = studio.garland.banners.get(place) else return
  label = "Banner {place + 1}, {hung.tissue.name}: {warning}"

  <button class="plain" aria-label={label} data-tip={label} on.click={studio.choose(hung.id)}>
    <svg viewBox="0 0 {sheet_width} {sheet_height}" aria-hidden="true">
      <path d={studio.sheet_paths[place]} fill={hung.tissue.color}/>
      children()
    </svg>
  </button>
}
