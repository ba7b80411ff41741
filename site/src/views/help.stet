import widgets/dialog { Dialog }
import widgets/shortcuts
import ../keys

pub view Help(on.close) {
  <Dialog class="help" aria-label="How to cut a banner" on.close={on.close()}>
    <h2 tabindex="-1" autofocus>"How to cut a banner"</h2>
    <ol>
      <li>
        <strong>"Fold."</strong>
        " A cut goes through every layer. You can refold at any time: try Fan for a border, and then Rosette for the middle."
      </li>
      <li>
        <strong>"Aim."</strong>
        " Drag the chisel, or tap where it should go. Turn it by its knob, or by scrolling over it."
      </li>
      <li>
        <strong>"Look."</strong>
        " Striped paper would lose its last link to the hanging edge, and drop. Tap a green bridge to keep it. Thin necks could tear: a bold blue and white ring marks each one that this cut would leave, and a small white dot each one that the paper already has."
      </li>
      <li>
        <strong>"Cut."</strong>
        " Tap the chisel, or press Cut. A touch with two fingers never cuts, and a double click or a held Enter is one blow."
      </li>
    </ol>
    <h3>"The whole string in one blow"</h3>
    <ul>
      <li>
        <strong>"Cut every banner."</strong>
        " While this switch is on, a tap, Enter or the button cuts every banner on the string, with the same fold, the same chisel or words, and your bridges. You can try a cut on one banner, and then give it to the rest. One Undo mends them all. The switch is off whenever the page opens."
      </li>
      <li>
        <strong>"Look at the others."</strong>
        " A cut that's harmless in one banner can drop part of another. Once the chisel rests, the report has a small picture of each one that would lose paper or get thin necks. Press a picture to bring that banner to the bench, where it's offered bridges."
      </li>
      <li>
        <strong>"No paper drops unseen."</strong>
        " The line under the bench says how much would drop from the others. If any would, a blow cuts only once that warning has been on the screen for half a second. Until then it just brings the warning into view, so look, and cut again."
      </li>
    </ul>
    <h3>"Names and greetings"</h3>
    <ul>
      <li>
        <strong>"Words."</strong>
        " Pick Words, and type up to three lines of 16 characters: A to Z, Á É Í Ó Ú Ü Ñ, digits, spaces, and ¡ ! ¿ ? & - . ♥. A phone's red heart counts as ♥. Aim them like a chisel. Their size is a capital's height, from 12 to 90 mm, and they're one cut, with one Undo."
      </li>
      <li>
        <strong>"Two styles."</strong>
        " Holes cuts the letters out. Paper cuts a window around each line, and leaves the letters standing in it."
      </li>
      <li>
        <strong>"Ties."</strong>
        " Narrow strips of paper are left for you, to hold the middle of an O or a standing letter. Take back leaves them. Over an old hole, a fold or an edge, a tie may hold nothing, so look for stripes. A fold mirrors some copies of the words, and Unfold lays the sheet flat."
      </li>
      <li>
        <strong>"Spell it along the string."</strong>
        " This adds a lace frame for each character, after the chosen banner, and an empty one for a space or a new line. If they wouldn't all fit among the twelve, it adds none. One Undo takes them all down."
      </li>
    </ul>
    <p>"A reload brings back your words and their style, with the rest of the bench."</p>
    <h3>"Keys, while the bench has the focus"</h3>
    <shortcuts.Sheet commands={keys.all_commands}/>
    <button class="primary" on.click={on.close()}>"Back to the bench"</button>
  </Dialog>
}
