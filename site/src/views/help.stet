import widgets/dialog { Dialog }
import widgets/shortcuts
import ../keys

pub view Help(on.close) {
  <Dialog class="help" aria-label="How to cut a banner" on.close={on.close()}>
    <h2 tabindex="-1" autofocus>"How to cut a banner"</h2>
    <ol>
      <li>
        <strong>"Fold."</strong>
        " A cut goes through every layer. You can refold at any time: try Fan for a border, and then Rosette for the middle."
      </li>
      <li>
        <strong>"Aim."</strong>
        " Drag the chisel, or tap where it should go. Turn it by its knob, or by scrolling over it."
      </li>
      <li>
        <strong>"Look."</strong>
        " Striped paper would lose its last link to the hanging edge, and drop. Tap a green bridge to keep it. Thin necks could tear: a bold blue and white ring marks each one that this cut would leave, and a small white dot each one that the paper already has."
      </li>
      <li><strong>"Cut."</strong> " Tap the chisel, or press Cut."</li>
    </ol>
    <h3>"Keys, while the bench has the focus"</h3>
    <shortcuts.Sheet commands={keys.all_commands}/>
    <button class="primary" on.click={on.close()}>"Back to the bench"</button>
  </Dialog>
}
