import icons
import widgets/tooltips
import ./views/icon_button { IconButton }
import ./views/bench { Bench }
import ./views/opened { Opened }
import ./views/report { Report }
import ./views/sky { Sky }
import ./views/toolbox { Toolbox }

view Page() {
  <div class="app dark">
    <header class="masthead">
      <h1>"Papel Picado " <small>"Cut paper fiesta banners"</small></h1>
      <IconButton
        label="Breeze"
        icon={icons.wind}
        aria-pressed={sky.is_breezy}
        on.click={sky.toggle_breeze()}
      />
    </header>
    <Sky/>
    <main class="workshop">
      <Toolbox/>
      <Bench/>
      <Opened/>
      <Report/>
    </main>
    <tooltips.Tooltips/>
  </div>
}
