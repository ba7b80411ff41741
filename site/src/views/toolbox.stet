import ../aim
import ../rules/fold { Fold }
import ../rules/outline { path_data }

pub view Toolbox() {
  <section class="toolbox panel" aria-label="Tools">
    <fieldset>
      <legend>"Fold the sheet"</legend>
      <div class="choices">
        for way in Fold.all {
          <button class="plain" aria-pressed={way == aim.folding} on.click={aim.refold(way)}>
            <FoldPicture way={way}/>
            {way.label}
          </button>
        }
      </div>
    </fieldset>
  </section>
}

view FoldPicture(way: Fold) {
  <svg viewBox="0 0 240 180" aria-hidden="true">
    <rect width="240" height="180" opacity="0.25"/>
    <path d={path_data([way.corners()])}/>
  </svg>
}
