// Where a group is gathered.
import fields
import icons { Icon }
import uploads
import extra/data_table
import widgets/dialog
import ../gathering { ReportLine }
import ../group_lock
import ../play
import ../rules/group { most_players }
import ../rules/pooled { fewest_players }
import ../wording
import ./group_results { GroupResults }
import ./naming { AddOwnRounds }

pub view Roster() {
  // A look at a group whose files are still going in would be a look wasted.
  live can_clear = gathering.players.size >= fewest_players
    and gathering.results is none
    and not gathering.is_adding
  live can_empty = not gathering.players.is_empty() or gathering.is_adding

  <article class="results group">
    <div class="halves">
      <header>
        <button class="ghost back" on.click={gathering.close()}>
          <Icon name={icons.arrow_left}/>
          "Back"
        </button>
        <h1 tabindex="-1" autofocus>"Measure a group"</h1>
        <p>
          "One player’s pull is often too small to tell from luck, but a group’s can stand out. "
          "Ask each player to choose “Save my answers” on their results, and add their files here."
        </p>
        <uploads.DropZone class="empty" on.files={gathering.add_files(value)}>
          <div class="row">
            <uploads.FileButton on.files={gathering.add_files(value)}>
              "Add files"
            </uploads.FileButton>
            if not play.game.study.finished.is_empty() { <AddOwnRounds/> }
          </div>
          <small>"You can drop files here too. They stay in this browser."</small>
        </uploads.DropZone>
        <Report lines={gathering.report}/>
      </header>
      <section id="listed" tabindex="-1">
        <h2>"{gathering.players.size} of {most_players} players"</h2>
        <PlayerTable/>
        if gathering.is_unsaved {
          <p class="warning">
            "The group’s latest changes couldn’t be saved, so closing this tab will lose them."
          </p>
        } else if group_lock.has_failed {
          <p class="warning">
            "In this browser, two windows that change the group at once can lose players, so use just one."
          </p>
        }
        <p>
          <b>"Gather everyone first."</b>
          " Each further look at the results is another chance of a fluke."
        </p>
        <div class="row">
          <button class="primary" disabled={not @can_clear} on.click={gathering.clear_amber()}>
            "Clear the group’s amber"
          </button>
          <button disabled={not @can_empty} on.click={ask_to_empty()}>"Empty the group"</button>
        </div>
        if gathering.players.size < fewest_players {
          <small>"It takes two players or more."</small>
        }
      </section>
    </div>
    if gathering.results is some(results) { <GroupResults pooled={results}/> }
  </article>
}

// New players are only counted, so that a refusal isn't lost among a hundred lines.
view Report(lines: List<ReportLine>) {
  live added = lines.count(line => line.outcome is :offered(_, :added))

  <div class="reports" role="status">
    if @added > 0 { <p>"{@added.with_noun("player", "players")} went in."</p> }
    for i, line in lines key i {
      match line.outcome {
        :offered(_, :added) => {}
        :offered(name, :replaced(earlier)) => <p>
          <b>{line.source}</b> " has more rounds, so {name} takes the place of {earlier}."
        </p>
        :offered(_, :already_in(listed)) => <p>
          <b>{line.source}</b> " is already in, as {listed}."
        </p>
        :offered(_, :overlaps(listed)) => <Refusal
          source={line.source}
          reason={wording.overlap_reason(listed)}
        />
        :offered(_, :full) => <Refusal source={line.source} reason={wording.full_group_reason}/>
        :flawed(flaw) => <Refusal source={line.source} reason={wording.flaw_reason(flaw)}/>
      }
    }
  </div>
}

view Refusal(source: Str, reason: Str) {
  <p class="warning"><b>{source}</b> " was refused. {reason}"</p>
}

data Entry { id: Text, at: Int, name: Text, rounds: Int }
Entry is fields.Fields

view PlayerTable() {
  live entries = List.filled_by(gathering.players.size, at => {
    player = gathering.players[at]
    id = player.id().map(tilt => "{tilt}").join("-")
    Entry { id, at, name: player.name, rounds: player.rounds.size }
  })

  live columns = [
    data_table.column("name", "Name"),
    data_table.column("rounds", "Rounds", width: 104),
    data_table.actions_column("Remove"),
  ]
  live table = data_table.table(@entries, entry => entry.id, @columns, is_paged: false)

  <data_table.Table
    table={@table}
    label="Players"
    empty="Nobody is in the group yet."
    cards={false}
    style.max-height="22rem"
  >
    view cell(entry, field) {
      if field == "actions" {
        <button
          class="ghost icon"
          aria-label="Remove {entry.name}"
          on.click={gathering.remove(gathering.players[entry.at])}
        >
          <Icon name={icons.x}/>
        </button>
      } else {
        {@table.cell_text(entry, field)}
      }
    }
  </data_table.Table>
}

action ask_to_empty() {
  skip if running

  detail =
    "Every player will be taken off the list. Their files and your own study stay as they are."
  if await dialog.confirm(
    "Empty the group?",
    detail: detail,
    accept: "Empty it",
    is_destructive: true,
  ) {
    gathering.empty()
  }
}
