// Says when the starting rules or estimates stand in for saved ones that couldn't be read.
import icons { Icon }
import ../desk/saved_rules
import ../desk/settings

pub view UnreadableNotices() {
  if saved_rules.is_unreadable { <Notice subject="rules"/> }
  if settings.is_unreadable { <Notice subject="estimates"/> }
}

view Notice(subject: Str) {
  var is_dismissed = false

  if @is_dismissed { return }
  <div class="alert danger unreadable" role="alert">
    <p>"Your saved {subject} couldn't be read, so these are the starting ones."</p>
    <button
      class="ghost icon small"
      aria-label="Dismiss the notice about {subject}"
      on.click={@is_dismissed = true}
    >
      <Icon name={icons.x}/>
    </button>
  </div>
}
