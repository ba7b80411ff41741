import ../aim
import ../rules/banner { Tissue }
import ../rules/chisel { Chisel, Shape, longest }
import ../rules/fold { Fold }
import ../rules/outline { path_data }
import ../rules/point { Point }
import ../rules/setup { highest_limit, lowest_limit }
import ../rules/tool { Pose }
import ../studio
import ./words_box { WordsBox, WordsButton }

pub view Toolbox() {
  <section class="toolbox panel" aria-label="Tools">
    <fieldset>
      <legend>"Fold the sheet"</legend>
      <div class="choices">
        for way in Fold.all {
          <button class="plain" aria-pressed={way == aim.folding} on.click={aim.refold(way)}>
            <FoldPicture way={way}/>
            {way.label}
          </button>
        }
      </div>
    </fieldset>
    <fieldset>
      <legend>"Pick a chisel"</legend>
      <div class="choices chisels">
        for shape in Shape.all {
          <button
            class="plain"
            aria-pressed={aim.tool is :chisel(picked) and picked.shape == shape}
            on.click={aim.pick_chisel(shape)}
          >
            <ShapePicture shape={shape}/>
            {shape.label}
          </button>
        }
        <WordsButton/>
      </div>
      if aim.tool is :words(_) { <WordsBox/> }
      <Slider
        label="Size"
        unit=" mm"
        low={aim.tool.least_length()}
        high={longest}
        now={aim.pose.length}
        on.slide={aim.place(Pose { ..aim.pose, length: value })}
      />
      <Slider
        label="Turn"
        unit="°"
        low={0}
        high={359}
        now={aim.pose.angle}
        on.slide={aim.place(Pose { ..aim.pose, angle: value })}
      />
    </fieldset>
    <fieldset>
      <legend>"Color the tissue"</legend>
      <div class="swatches">
        for tissue in Tissue.all {
          <button
            class="plain"
            aria-label={tissue.label}
            aria-pressed={tissue == studio.tissue}
            style.background-color={tissue.color}
            on.click={studio.set_tissue(tissue)}
          ></button>
        }
      </div>
    </fieldset>
    <fieldset>
      <legend>"Warn of thin paper"</legend>
      <Slider
        label="Under"
        unit=" mm"
        low={lowest_limit}
        high={highest_limit}
        now={aim.neck_limit}
        on.slide={aim.set_neck_limit(value)}
      />
    </fieldset>
  </section>
}

view FoldPicture(way: Fold) {
  <svg viewBox="0 0 240 180" aria-hidden="true">
    <rect width="240" height="180" opacity="0.25"/>
    <path d={path_data([way.corners()])}/>
  </svg>
}

view ShapePicture(shape: Shape) {
  <svg viewBox="-12 -12 24 24" aria-hidden="true">
    at = Point(if shape is :crescent { -5.0 } else { 0.0 }, 0.0)
    <path d={path_data([Chisel { shape, at, length: 21 }.outline()])}/>
  </svg>
}

view Slider(label: Str, unit: Str, low: Int, high: Int, now: Int, on.slide: Int) {
  <label class="slider">
    <span>{label}</span>
    <input
      type="range"
      aria-label={label}
      min={low}
      max={high}
      value={now}
      on.input={on.slide(value)}
    />
    <span class="reading">"{now}{unit}"</span>
  </label>
}
