// The two things that a player can do with their own rounds under a name.
import browser
import widgets/dialog
import ../gathering
import ../play
import ../rules/player { Name }
import ../wording

pub view SaveAnswers() {
  var is_asking = false

  <button on.click={@is_asking = true}>"Save my answers"</button>
  if @is_asking {
    <NameDialog
      title="Save your answers"
      accept="Download"
      on.named={
        download_answers(value)
        @is_asking = false
      }
      on.close={@is_asking = false}
    >
      "The file has this name and every round that you’ve finished. Give it to whoever is measuring "
      "your group."
    </NameDialog>
  }
}

fn download_answers(name: Name) {
  text = player.file_text(name, play.game.study.finished)
  Files.download(File([text], "Feathers in Amber - {name}.json"))
}

pub view AddOwnRounds() {
  var is_asking = false

  <button on.click={@is_asking = true}>"Add my rounds"</button>
  if @is_asking {
    <NameDialog
      title="Add your rounds"
      accept="Add them"
      on.named={
        gathering.add_own_rounds(value)
        @is_asking = false
      }
      on.close={@is_asking = false}
    >
      "The group gets a copy of every round that you’ve finished, under this name."
    </NameDialog>
  }
}

view NameDialog(title: Str, accept: Str, children: view(), on.named: Name, on.close) {
  var typed = ""
  var was_tried = false

  live is_refused = @was_tried and player.name_from(@typed) is none

  fn submit() {
    @was_tried = true
    if player.name_from(@typed) is some(name) { on.named(name) }
  }

  <dialog.Dialog class="naming" aria-label={title} on.close={on.close()}>
    <form on.submit={submit()}>
      <h2>{title}</h2>
      <p>children()</p>
      <label>"Your name" <input autofocus aria-invalid={@is_refused} value={edit @typed}/></label>
      if @is_refused { <p class="warning" role="alert">{wording.name_rule}</p> }
      <footer>
        <button type="button" on.click={on.close()}>"Cancel"</button>
        <button class="primary">{accept}</button>
      </footer>
    </form>
  </dialog.Dialog>
}
