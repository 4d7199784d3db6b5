// Offers Undo for ten seconds in which it can be pressed. A toast's own timer would go on running
// while the page is frozen, as it is during a slow replay.
import widgets/toasts

// The half second is for pauses that are too short to tell from a frame.
const offer_time = 10.5s

// If two frames are this far apart, the page was frozen or its tab was hidden.
const shortest_freeze = 50ms

// Returns true if Undo was pressed.
pub fn offer_undo(notice: Str) -> Bool {
  await race(
    () => await toasts.show_with_button(notice, "Undo", duration: 0s),
    () => {
      await wait_out_offer()
      false
    },
  )
}

fn wait_out_offer() {
  var offered = 0s
  while offered < offer_time {
    // A frame's own time can be from before a freeze that held it up, so this asks the clock.
    began = Clock.monotonic()
    _ = await Window.next_frame()
    gap = Clock.monotonic() - began
    if gap < shortest_freeze { offered += gap }

    // As with any toast, the time starts over while the pointer or the focus is on one.
    if not Window.find(".toast:hover, .toast:focus-within", "").is_empty() { offered = 0s }
  }
}
