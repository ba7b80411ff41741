// Whether the aim is still changing. The slow parts of the preview wait until it isn't.

pub var is_dragging = false

// It's being dragged, or has just taken a step that more may follow.
pub live is_changing = @is_dragging or note_step.running

pub fn note_drag() { @is_dragging = true }

// A slider, the wheel and a held key have no end to wait for, so a pause stands in for one.
pub action note_step() {
  restart if running

  // Drawing a step can itself take longer than the pause.
  _ = await Window.next_frame()
  await sleep(200ms)
}

pub fn come_to_rest() {
  @is_dragging = false
  note_step.stop()
}
