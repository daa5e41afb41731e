// How the pull was measured, shown with the player's own answers.
import ../rules/answer { largest_counted_miss }
import ../rules/chance { matches_allowed, shuffle_count }
import ../rules/findings { Findings }
import ../rules/sequence { uses_of_each_step }
import ../wording
import ./charts { Chart }

pub view Method(found: Findings) {
  live uses = uses_of_each_step * found.rounds

  <section class="why">
    <h2>"Why would one feather tug at the next?"</h2>
    <p>
      "The world seldom changes from one glance to the next, so the mind seems to steady what it sees "
      "by blending in what it has just seen. This is called serial dependence. Many people are drawn "
      "toward the past, and some are pushed from it. It’s small, so it takes some care to catch."
    </p>
  </section>
  <div class="method">
    <section>
      <h2>"The steps were balanced"</h2>
      <p>
        "The tilts only seemed random. Each of six steps from one feather to the next was taken "
        "{@uses} times clockwise and {@uses} times counterclockwise, so neither way was favored."
      </p>
      <Chart kind={:steps} found={found}/>
    </section>
    <section>
      <h2>"Habit was taken out"</h2>
      <p>
        "A liking for some tilts can pass for a pull, so it was removed first: "
        "{wording.habit_parts(found.habit)}. No miss counted for more than {largest_counted_miss}°."
      </p>
      <Chart kind={:habit} found={found}/>
    </section>
    <section>
      <h2>"Luck had its turn"</h2>
      <p>
        "The answers were shuffled {shuffle_count} times, which breaks any tie to the feather before. "
        "A pull is claimed only if at most {matches_allowed(found.rounds)} shuffles lean as hard, "
        "either way. Here, {found.matches()} did."
      </p>
      <Chart kind={:shuffles} found={found}/>
    </section>
  </div>
}
