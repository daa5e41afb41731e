// What the page shows once the amber has cleared.
import ../play
import ../rules/findings { Findings }
import ../rules/sequence { feathers_in_round }
import ../rules/study { Study }
import ../wording
import ./charts { Chart, CurveLegend }
import ./gallery { Rounds }
import ./ledger { Ledger }
import ./method { Method }
import ./naming { SaveAnswers }
import ./shared { MeasureGroup, StartOver, UnsavedWarning }

pub view Results(study: Study, is_example: Bool = false) {
  live findings = study.findings()

  found = @findings else return

  <article class="results">
    <div class="reveal">
      <header>
        <p class="eyebrow">
          if is_example { "Example: a made-up player" } else { "Your amber has cleared" }
          " · {study.finished.size * feathers_in_round} feathers"
        </p>
        <h1 tabindex="-1" autofocus>{wording.headline(found.verdict())}</h1>
        <p id="summary">{wording.summary(found.verdict(), found.pull(), found.matches())}</p>
      </header>
      <Rounds rounds={study.finished}/>
      <div class="outcome">
        <Chart kind={:curve} found={found}/>
        <CurveLegend/>
        if is_example {
          <div class="row">
            <button class="primary" on.click={play.take_detour(none)}>"Try it yourself"</button>
            <MeasureGroup/>
          </div>
        } else {
          <NextSteps study={study} found={found}/>
        }
      </div>
    </div>
    <Method found={found}/>
    <Ledger found={found}/>
  </article>
}

view NextSteps(study: Study, found: Findings) {
  <UnsavedWarning/>
  <div class="row">
    if study.can_begin_round() {
      <button class="primary" on.click={play.begin()}>
        "Add {feathers_in_round} more feathers"
      </button>
    } else if study.current is not none {
      <button class="primary" on.click={play.begin()}>"Continue"</button>
    }
    <StartOver/>
  </div>
  if study.can_begin_round() and found.verdict() == :unclear {
    <small>
      "A real pull is often just a few degrees, and can take more than one round to show."
    </small>
  }
  <div class="row"><SaveAnswers/><MeasureGroup/></div>
}
