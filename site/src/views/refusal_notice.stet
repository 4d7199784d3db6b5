// Says why a file wasn't loaded.
import icons { Icon }
import ../desk/loading { RefusedFile }

pub view RefusalNotice() {
  RefusedFile { name, refusal } = loading.refused else return

  <div class="alert danger refusal" role="alert">
    <div>
      <p><strong>"{name} wasn't loaded. "</strong>{refusal.text()}</p>
      if refusal is :bad_rows(_, first) {
        <ul>
          for row in first key row.line { <li>{row.text()}</li> }
        </ul>
      }
    </div>
    <button
      class="ghost icon small"
      aria-label="Dismiss the notice about the file"
      on.click={loading.dismiss_refusal()}
    >
      <Icon name={icons.x}/>
    </button>
  </div>
}
