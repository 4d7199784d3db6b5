// A first thing to try, until it's dismissed.
import icons { Icon }
import storage
import ../desk/purchases

live is_dismissed = storage.slot("welcome-dismissed", false)

pub view Welcome() {
  if @is_dismissed.value { return }
  <aside class="welcome">
    <p>
      <strong>"The hunch: three small purchases in minutes often come before a big theft. "</strong>
      "But honest people run errands too. Edit “Three small, then big” to count only "
      <em>"online"</em>
      " shops, and watch the whole {purchases.words.noun} replay."
    </p>
    <button
      class="ghost icon small"
      aria-label="Dismiss this tip"
      on.click={@is_dismissed.set(true)}
    >
      <Icon name={icons.x}/>
    </button>
  </aside>
}
