// Every feather beside its ghost, a round at a time, with a close-up of whichever one is picked.
import browser
import widgets/tabs
import ../paint/brooch
import ../paint/feather { Plumage, plumage_of_round }
import ../paint/pen { Disc, Pen, within }
import ../paint/specimen
import ../picture { keep_painted }
import ../rules/answer { Leaning }
import ../rules/round { Round }
import ../wording

const clearing_ms = 3000.0
const close_up_size = 310.0

pub view Rounds(rounds: List<Round>) {
  var shown: Int = rounds.size - 1

  <div class="rounds">
    if rounds.size == 1 {
      <Gallery round={rounds[0]} plumage={plumage_of_round(0)}/>
    } else {
      <tabs.Tabs
        id="rounds"
        aria-label="Rounds"
        items={List.filled_by(rounds.size, index => Int(index))}
        selected={@shown}
        on.select={@shown = value}
      >
        view label(index) { "Round {index + 1}" }
      </tabs.Tabs>
      <tabs.Panel id="rounds">
        <Gallery key={@shown} round={rounds[@shown]} plumage={plumage_of_round(@shown)}/>
      </tabs.Panel>
    }
  </div>
}

view Gallery(round: Round, plumage: Plumage) {
  // It opens on the first feather that lay near enough to the one before to be pulled hard.
  var picked: Int = 1 + (round.answers().find_where(answer => answer.gap().abs() == 30) else 0)

  <figure class="gallery">
    <div class="brooch" role="radiogroup" aria-label="The drops of amber">
      <canvas
        id="brooch"
        aria-hidden="true"
        on.mount={await paint_brooch(element, round, plumage)}
      ></canvas>
      <Cloud/>
      <div class="close-up" style.width="{percent(close_up_size)}%">
        <canvas
          id="close-up"
          aria-hidden="true"
          key={@picked}
          on.mount={await paint_close_up(element, round, @picked, plumage)}
        ></canvas>
      </div>
      for index in 0..round.needles.size {
        <Drop index={index} is_picked={index == @picked} on.pick={@picked = index}/>
        <Tags round={round} index={index}/>
      }
    </div>
    <figcaption>
      <p role="status">{wording.drop_story(round, @picked)}</p>
      <div class="legend">
        <span><Mark way={:toward}/>"Leaned toward the one before"</span>
        <span><Mark way={:away}/>"Leaned away"</span>
      </div>
      <small>
        "Pick any drop. The pale ghost is the answer, and the dotted line is the feather before."
      </small>
    </figcaption>
  </figure>
}

view Cloud() {
  // This outlasts the picture, so that amber which has cleared doesn't cloud over to be repainted.
  var clearing = if Window.matches_media("(prefers-reduced-motion: reduce)") { 1.0 } else { 0.0 }

  fn clear_amber(pen: Pen) {
    brooch.draw_cloud(pen, @clearing)
    started = await Window.next_frame() - @clearing * clearing_ms
    while @clearing < 1.0 {
      @clearing = min((await Window.next_frame() - started) / clearing_ms, 1.0)
      brooch.draw_cloud(pen, @clearing)
    }
  }

  <canvas
    id="cloud"
    aria-hidden="true"
    on.mount={await keep_painted(element, brooch.size, brooch.size, pen => await clear_amber(pen))}
  ></canvas>
}

// An unpainted control that lies over a painted drop.
view Drop(index: Int, is_picked: Bool, on.pick) {
  live disc = brooch.setting(index)

  <input
    type="radio"
    name="drop"
    aria-label="Feather {index + 1}"
    checked={is_picked}
    on.change={on.pick()}
    style.left="{percent(@disc.x)}%"
    style.top="{percent(@disc.y)}%"
    style.width="{percent(@disc.radius * 2.0)}%"
    style.height="{percent(@disc.radius * 2.0)}%"
  />
}

// A drop's number goes beside its feather and its mark beside its ghost, clear of both.
view Tags(round: Round, index: Int) {
  live disc = brooch.setting(index)
  live aside =
    specimen.toward_ghost(round.sequence.tilts[index], round.needles[index], @disc.radius * 0.69)
  live leaning = if index == 0 { none } else { round.answers()[index - 1].leaning() }

  <div class="tags" aria-hidden="true">
    <span
      class="drop-number"
      style.left="{percent(@disc.x - @aside.0)}%"
      style.top="{percent(@disc.y - @aside.1)}%"
    >
      "{index + 1}"
    </span>
    if @leaning is some(way) {
      <Mark
        way={way}
        style.left="{percent(@disc.x + @aside.0)}%"
        style.top="{percent(@disc.y + @aside.1)}%"
      />
    }
  </div>
}

view Mark(way: Leaning, ...b) {
  <b class="mark mark-{way.name}" ...>
    if way == :toward { "+" } else { "−" }
  </b>
}

fn percent(length: F64) -> F64 { length / brooch.size * 100.0 }

fn paint_brooch(canvas: HTMLCanvasElement, round: Round, plumage: Plumage) {
  await keep_painted(canvas, brooch.size, brooch.size, pen => brooch.draw(pen, round, plumage))
}

fn paint_close_up(canvas: HTMLCanvasElement, round: Round, index: Int, plumage: Plumage) {
  tilts = round.sequence.tilts
  previous = if index > 0 { some(tilts[index - 1]) } else { none }
  await keep_painted(canvas, close_up_size, close_up_size, pen => {
    within(pen, Disc { x: close_up_size / 2.0, y: close_up_size / 2.0, radius: 132.0 }, () => {
      specimen.draw_close_up(pen, tilts[index], round.needles[index], plumage, previous: previous)
    })
  })
}
