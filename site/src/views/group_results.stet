// What the page shows once a group's amber has cleared.
import browser
import unicode
import ../device
import ../paint/pulls { Pulls }
import ../picture { keep_painted }
import ../rules/chance { matches_allowed, shuffle_count }
import ../rules/pooled { Pooled, only_look }
import ../wording
import ./charts { CurveLegend, GroupCurve }
import ./gallery { Rounds }

pub view GroupResults(pooled: Pooled) {
  task come_into_view {
    await next_draw()
    Window.scroll_to("group-results")
  }

  <section id="group-results">
    <div class="halves">
      <header>
        <p class="eyebrow">"The group’s amber has cleared"</p>
        <h2 id="group-verdict" tabindex="-1" autofocus>{wording.headline(pooled.verdict())}</h2>
        <p id="summary">{wording.summary(pooled.verdict(), pooled.pull(), pooled.matches())}</p>
        <dl class="stats">
          <div><dt>"Players"</dt><dd>"{pooled.members.size}"</dd></div>
          <div><dt>"Measured answers"</dt><dd>{pooled.answer_count().with_commas()}</dd></div>
          <div><dt>"Shuffles that match"</dt><dd>"{pooled.matches()} of {shuffle_count}"</dd></div>
        </dl>
        <small>
          "Each player’s habit was taken out separately, and each shuffle kept every answer with its "
          "player. A pull is claimed only if at most {matches_allowed(only_look)} shuffles lean as "
          "hard, either way."
        </small>
      </header>
      <div>
        <GroupCurve pooled={pooled}/>
        <CurveLegend/>
      </div>
    </div>
    <OwnPulls pooled={pooled}/>
  </section>
}

view OwnPulls(pooled: Pooled) {
  // The picture's rows, from the strongest pull toward to the strongest away.
  live ranked = pooled.members.sorted_by(member => -member.found.pull())
  live picture = Pulls {
    rows: @ranked.map(member => pulls.Row { name: member.player.name, pull: member.found.pull() }),
    group: pooled.pull(),
  }

  live rows_by_name = List
    .filled_by(@ranked.size, at => Int(at))
    .sorted_by(at => unicode.name_key(@picture.rows[at].name))
  var picked: Int = 0

  <div class="halves">
    <section>
      <h2>"Each player’s own pull"</h2>
      <p>"One player’s figure may be mostly luck. Pick anyone to see their feathers and ghosts."</p>
      // The list of players does the same for a keyboard.
      <div id="pull-picker" role="presentation" on.click={@picked = @picture.row_nearest(event.y)}>
        <canvas
          id="pulls"
          key="{device.size.0} {@picked}"
          role="img"
          aria-label="A chart of each player’s pull beside the group’s. The list of players that follows has the figures."
          style.height="{@picture.height()}px"
          on.mount={await paint_pulls(element, @picture, @picked)}
        ></canvas>
      </div>
    </section>
    <section>
      <label>
        "Player"
        <select value={edit @picked}>
          for at in @rows_by_name {
            row = @picture.rows[at]
            <option value={at}>"{row.name}: {wording.own_pull(row.pull)}"</option>
          }
        </select>
      </label>
      <Rounds key={@picked} rounds={@ranked[@picked].player.rounds}/>
    </section>
  </div>
}

fn paint_pulls(canvas: HTMLCanvasElement, picture: Pulls, picked: Int) {
  width = F64(canvas.client_width)
  await keep_painted(canvas, width, picture.height(), pen => picture.draw(pen, width, picked))
}
