// The controls for words: the button that picks them, and the box that they're typed in.
import icons { Icon }
import ../aim
import ../double_press
import ../hand
import ../rules/block { Style }
import ../studio

pub view WordsButton() {
  fn pick() {
    aim.pick_words()

    // On a phone this brings up the keyboard, so it's only done if there's typing to do.
    if aim.reading.words.lines.is_empty() { Window.focus("words") }
  }

  <button class="plain words" aria-pressed={aim.tool is :words(_)} on.click={pick()}>
    <Icon name={icons.case_upper}/>
    "Words"
  </button>
}

pub view WordsBox() {
  live trouble = aim.reading.trouble?.message()

  fn retype(text: Str) {
    hand.call_off_tap()
    aim.retype(text)
  }

  // A double click would spell the words again in the middle of themselves.
  fn spell(event: PointerEvent) {
    if not double_press.is_counted_double(event) {
      studio.spell(aim.reading.words.characters(), aim.style)
    }
  }

  <div class="words-box">
    <textarea
      id="words"
      aria-label="Your words"
      aria-invalid={@trouble is not none}
      aria-describedby="words-trouble"
      placeholder="Up to three lines of 16 characters"
      autocapitalize="characters"
      autocomplete="off"
      spellcheck="false"
      value={aim.typed}
      on.input={retype(value)}
    ></textarea>
    <p id="words-trouble" hidden={@trouble is none}>{@trouble else ""}</p>
    <div class="segmented" role="group" aria-label="Style">
      for style in Style.all {
        <button aria-pressed={style == aim.style} on.click={aim.restyle(style)}>
          {style.label}
        </button>
      }
    </div>
    <button disabled={aim.reading.words.lines.is_empty()} on.click={spell(event)}>
      "Spell it along the string"
    </button>
  </div>
}
