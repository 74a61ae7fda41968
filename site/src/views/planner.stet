// Asks for her minutes, and proposes the spots to add.
import icons { Icon }
import ../audit
import ../browsing
import ../catalog
import ../rules/ranking { Score, Selection }
import ../rules/visit { Minutes, Situation }
import ./links { SpotLink }
import ./tags { RiskTag }

// These outlast a look at the sheets, as her filters do.
var is_open = false
var typed = ""

pub view PlanButton() {
  <button
    class="plan-button screen-only"
    aria-expanded={@is_open}
    on.click={
      @is_open = not @is_open
      if @is_open { Window.focus("plan-minutes") }
    }
  >
    <Icon name={icons.timer}/>"Plan my visit"
  </button>
}

pub view Planner() {
  if @is_open { <Panel/> }
}

view Panel() {
  live minutes = visit.read_minutes(@typed)
  live situation = Situation {
    listed: browsing.shown.map(entry => entry.spot.id),
    checklist: audit.todays_checklist,
    kitchen: audit.todays_kitchen,
  }

  live proposal = @minutes.map(given => @situation.propose(catalog.machines, given))

  <section id="planner" class="planner" aria-label="Plan for the visit" tabindex="-1">
    <label>
      "Minutes I have"
      <input
        id="plan-minutes"
        inputmode="numeric"
        autocomplete="off"
        aria-describedby="plan-outcome"
        value={edit @typed}
      />
    </label>
    <p id="plan-outcome" role="status">
      match @proposal {
        none => "Give whole minutes, from 1 to 480."
        some(:overrun(taken)) => "Your picks already take {taken} min."
        some(:nothing_fits) => "Nothing more in this list fits."
        some(:adds(chosen)) => "{summary(chosen.score)}"
      }
    </p>
    if @proposal is some(:adds(chosen)) { <Additions chosen={chosen}/> }
  </section>
}

fn summary(score: Score) -> Text {
  risks = "{score.high} high, {score.medium} medium, {score.low} low"
  "Adds {score.spot_count().with_noun("spot", "spots")}: {risks}. {score.minutes} min in all."
}

view Additions(chosen: Selection) {
  live by_machine = List.filled_by(catalog.machines.size, at => {
    visit.spots_marked(catalog.machines[at], chosen.offers[at].marks)
  })

  fn add_picks() {
    audit.pick(@by_machine.flat_map(spots => spots))

    // The button goes, and so does a list that may be longer than the screen.
    Window.focus("planner")
  }

  <div class="additions">
    for at, machine in catalog.machines if not @by_machine[at].is_empty() {
      <div class="addition">
        <h3>{machine.name}</h3>
        <ul>
          for spot in @by_machine[at] {
            <li><SpotLink id={spot.id}>{spot.title}</SpotLink><RiskTag risk={spot.risk}/></li>
          }
        </ul>
      </div>
    }
  </div>
  <button class="primary screen-only" on.click={add_picks()}>"Add these picks"</button>
}
