import icons { Icon }
import widgets/toasts
import widgets/tooltips
import ./keys
import ./presses
import ./views/bench { Bench }
import ./views/fiesta { Fiesta }
import ./views/help { Help }
import ./views/icon_button { IconButton }
import ./views/opened { Opened }
import ./views/patterns { Patterns, PrintMenu }
import ./views/rack { NewBanner, Rack }
import ./views/report { Report }
import ./views/sky { Sky }
import ./views/toolbox { Toolbox }

view Page() {
  var shows_help = false
  var shows_fiesta = false

  <div
    class="app dark"
    on.mount={presses.listen()}
    on.keydown={keys.press(event, keys.page_commands)}
  >
    <header class="masthead">
      <h1>"Papel Picado " <small>"Cut paper fiesta banners"</small></h1>
      <NewBanner/>
      <PrintMenu/>
      <button on.click={@shows_fiesta = true}><Icon name={icons.party_popper}/>"Fiesta"</button>
      <IconButton
        label="Breeze"
        icon={icons.wind}
        aria-pressed={sky.is_breezy}
        on.click={sky.toggle_breeze()}
      />
      <IconButton label="Help" icon={icons.circle_question_mark} on.click={@shows_help = true}/>
    </header>
    <Sky/>
    <main>
      <div class="workshop">
        <Toolbox/>
        <Bench/>
        <Opened/>
        <Report/>
      </div>
      <Rack/>
    </main>
    if @shows_help { <Help on.close={@shows_help = false}/> }
    if @shows_fiesta { <Fiesta on.close={@shows_fiesta = false}/> }
    <Patterns/>
    <toasts.ToastList/>
    <tooltips.Tooltips/>
  </div>
}
