import icons { Icon }
import widgets/tooltips
import ./views/bench { Bench }
import ./views/opened { Opened }
import ./views/report { Report }
import ./views/sky { Sky }
import ./views/toolbox { Toolbox }

view Page() {
  <div class="app dark">
    <header class="masthead">
      <h1>"Papel Picado " <small>"Cut paper fiesta banners"</small></h1>
      <button
        class="ghost icon"
        aria-label="Breeze"
        data-tip="Breeze"
        aria-pressed={sky.is_breezy}
        on.click={sky.toggle_breeze()}
      >
        <Icon name={icons.wind}/>
      </button>
    </header>
    <Sky/>
    <main class="workshop">
      <Toolbox/>
      <Bench/>
      <Opened/>
      <Report/>
    </main>
    <tooltips.Tooltips/>
  </div>
}
