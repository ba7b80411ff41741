// Says in words what the cut would do, and has the button that makes it.
import icons { Icon }
import ../aim
import ../blow
import ../bridges
import ../double_press
import ../others
import ../preview
import ../rules/bridge { is_crumb }
import ../rules/necks { Neck }
import ../studio
import ./area { area_of }
import ./other_pictures { LossPictures, NeckPictures }

pub view Report() {
  fn strike(click: PointerEvent) {
    is_double = double_press.judge_on_cut(click, preview.cut, blow.is_held_back)
    if not is_double { blow.strike(click.time_stamp) }
  }

  <section class="report panel" aria-label="What this cut would do">
    <div class="findings" role="status">
      <Drops/>
      <OtherDrops/>
      <WordWarnings/>
      <Bridges/>
      <Necks age="new" lead="This cut leaves" thin={preview.new_necks}/>
      <OtherNecks/>
      <Necks age="old" lead="The paper already has" thin={preview.old_necks}/>
    </div>
    <footer>
      <label>
        <input
          type="checkbox"
          role="switch"
          checked={others.are_cut_too}
          on.change={others.set_switch(checked)}
        />
        "Cut every banner"
      </label>
      <button class="primary" disabled={not blow.can_cut} on.click={strike(event)}>
        <Icon name={icons.hammer}/>
        <CutLabel/>
      </button>
    </footer>
  </section>
}

view CutLabel() {
  if others.are_cut_too {
    <span>
      "Cut every banner"
      if not (preview.pieces.is_empty() and others.losses.is_empty()) {
        <small>" and let paper drop"</small>
      }
    </span>
  } else if preview.pieces.is_empty() {
    "Cut"
  } else {
    "Cut and let {if preview.pieces.size == 1 { "it" } else { "them" }} drop"
  }
}

view Drops() {
  whence = if others.are_cut_too { " from this banner" } else { "" }

  if aim.tool is :words(_) and aim.reading.words.lines.is_empty() {
    <p class="finding idle">{aim.reading.trouble?.message() else "Type some words to cut."}</p>
  } else if not blow.can_cut {
    <p class="finding idle">
      "There's no paper under the blade. Move the chisel for your next cut."
    </p>
  } else if not preview.is_over_paper {
    <p class="finding idle">"Only other banners have paper under the blade."</p>
  } else if preview.pieces.is_empty() {
    <p class="finding safe">"Nothing will drop{whence}."</p>
  } else {
    <p class="finding drop">
      <span>
        <strong>"{preview.pieces.size.with_noun("piece", "pieces")} will drop"</strong>
        "{whence} ({area_of(preview.pieces.sum(piece => piece.size))})."
      </span>
    </p>
  }
}

view OtherDrops() {
  if not others.are_cut_too or not blow.can_cut or studio.garland.banners.size == 1 { return }

  match others.verdict {
    :unchecked => <p class="finding idle">"The others are checked when the chisel rests."</p>
    :nothing_drops => <p class="finding safe">"Nothing will drop from the others."</p>
    :drops(banners, area) => {
      <p class="finding drop">
        <span class="others-loss">
          <strong>"Paper will drop from {banners.with_noun("other", "others")}"</strong>
          " ({area_of(area)})."
        </span>
      </p>
      <LossPictures/>
    }
  }
}

view WordWarnings() {
  :words(placed) = aim.tool else return

  if aim.reading.words.lines.is_empty() { return }

  if placed.stencil.runs_off(aim.folding) {
    <p class="finding caution">"The words run off the packet."</p>
  }
  if aim.folding is not :flat {
    <div class="finding caution">
      <span>"The sheet is folded, so some copies will be mirrored."</span>
      <button class="small" on.click={aim.refold(:flat)}>"Unfold"</button>
    </div>
  }
}

view Bridges() {
  for i, offer in preview.offers key i {
    <div class="finding offer" data-number="{i + 1}">
      <span>"A bridge here saves {area_of(offer.saves.size)}."</span>
      <button class="small" aria-label="Leave bridge {i + 1}" on.click={bridges.leave([offer])}>
        "Leave bridge"
      </button>
    </div>
  }

  if preview.pieces.first() is some(largest) and is_crumb(largest) {
    <p class="finding idle">"Crumbs this small aren't worth a bridge."</p>
  }

  if bridges.are_any_left and blow.can_cut {
    <div class="finding offer" data-number="✓">
      <span>"The cut will skip your bridges."</span>
      <button class="small ghost" on.click={bridges.clear()}>"Take back"</button>
    </div>
  }
}

view OtherNecks() {
  if others.thinnings.is_empty() { return }

  <Necks
    age="new"
    lead="In {others.thinnings.size.with_noun("other", "others")} it leaves"
    thin={others.thinnings.flat_map(thinning => thinning.necks)}
  />
  <NeckPictures/>
}

view Necks(age: Literal, lead: Str, thin: [Neck]) {
  narrowest = thin.min_by(neck => neck.width()) else return

  <p class="finding neck {age}">
    <span>
      "{lead} " <strong>{thin.size.with_noun("thin neck", "thin necks")}</strong>
      ", down to {narrowest.width()} mm."
    </span>
  </p>
}
