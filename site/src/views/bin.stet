// The button that takes a banner down, and the question that it asks first.
import icons
import widgets/dialog { AlertDialog }
import ../rules/banner { Banner }
import ../studio
import ./icon_button { IconButton }
import ./rack { Thumbnail }

pub view Bin() {
  // This is a copy, so that the question stays the same whatever another tab does.
  var asked_about: Banner? = none

  fn take_down(shown: Banner) {
    studio.take_down(shown)
    @asked_about = none
  }

  <IconButton
    label="Take this banner down"
    icon={icons.trash_2}
    disabled={studio.garland.banners.size == 1}
    on.click={@asked_about = studio.garland.chosen()}
  />
  if @asked_about is some(shown) {
    <AlertDialog
      class="take-down"
      aria-label="Take this banner down?"
      on.close={@asked_about = none}
    >
      <h2>"Take this banner down?"</h2>
      <div role="img" aria-label={rack.name_of(shown)}><Thumbnail hung={shown}/></div>
      <div class="row">
        <button class="danger" on.click={take_down(shown)}>"Take it down"</button>
        <button class="primary end" autofocus on.click={@asked_about = none}>"Keep it"</button>
      </div>
    </AlertDialog>
  }
}
