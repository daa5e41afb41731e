// The buttons and the warning that several screens have.
import icons { Icon }
import widgets/dialog
import ../gathering
import ../play

pub view MeasureGroup(...button) {
  <button ... on.click={gathering.open()}><Icon name={icons.users}/>"Measure a group"</button>
}

// The notice of a failed save comes only once, but this stays until a save succeeds.
pub view UnsavedWarning() {
  if play.is_unsaved {
    <p class="warning">
      "Your latest answers couldn’t be saved, so closing this tab will lose them."
    </p>
  }
}

action ask_to_start_over() {
  skip if running

  detail = "Every feather that you’ve sealed will be lost."
  if await dialog.confirm(
    "Melt the amber?",
    detail: detail,
    accept: "Melt it",
    is_destructive: true,
  ) {
    play.start_over()
  }
}

pub view StartOver() {
  <button on.click={ask_to_start_over()}>"Start over"</button>
}
