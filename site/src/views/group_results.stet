// What the page shows once a group's amber has cleared.
import ../rules/chance { matches_allowed, shuffle_count }
import ../rules/pooled { Pooled, looks }
import ../wording
import ./charts { CurveLegend, GroupCurve }

pub view GroupResults(pooled: Pooled) {
  task come_into_view {
    await next_draw()
    Window.scroll_to("group-results")
  }

  <section id="group-results">
    <div class="halves">
      <header>
        <p class="eyebrow">"The group’s amber has cleared"</p>
        <h2 id="group-verdict" tabindex="-1" autofocus>{wording.headline(pooled.verdict())}</h2>
        <p id="summary">{wording.summary(pooled.verdict(), pooled.pull(), pooled.matches())}</p>
        <dl class="stats">
          <div><dt>"Players"</dt><dd>"{pooled.members.size}"</dd></div>
          <div><dt>"Measured answers"</dt><dd>{pooled.answer_count().with_commas()}</dd></div>
          <div><dt>"Shuffles that match"</dt><dd>"{pooled.matches()} of {shuffle_count}"</dd></div>
        </dl>
        <small>
          "Each player’s habit was taken out separately, and each shuffle kept every answer with its "
          "player. A pull is claimed only if at most {matches_allowed(looks)} shuffles lean as hard, "
          "either way."
        </small>
      </header>
      <div>
        <GroupCurve pooled={pooled}/>
        <CurveLegend/>
      </div>
    </div>
  </section>
}
