// One spot's page of the manual, which opens over the catalog.
import icons { Icon }
import widgets/dialog
import ../audit
import ../rules/machine { Machine, Spot }
import ../rules/reach { is_reachable }
import ../words
import ./copy_button { CopyButton }
import ./exploded { Exploded }
import ./parts_list { PartsList }
import ./pick_button { PickButton }
import ./removal { Caution, Removal }
import ./save_notice { SaveNotice }
import ./tags { SpotTags }

pub view EntryDialog(machine: Machine, spot: Spot, on.close) {
  <dialog.Dialog class="entry" aria-label={spot.title} on.close={on.close()}>
    <header>
      <div>
        <p class="eyebrow">"{machine.name} · Spot {machine.letter_of(spot)} · Illustrative"</p>
        <h2>{spot.title}</h2>
      </div>
      <PickButton spot={spot}/>
      <button class="ghost icon screen-only" aria-label="Close" autofocus on.click={on.close()}>
        <Icon name={icons.x}/>
      </button>
    </header>
    <SaveNotice/>
    <div class="spread">
      <div>
        <Exploded machine={machine} spot={spot}/>
        <details>
          <summary>"All {machine.parts.size} parts"</summary><PartsList machine={machine}/>
        </details>
      </div>
      <div class="prose">
        <Verdict machine={machine} spot={spot}/>
        <section><h3>"Why it hides here"</h3><p>{spot.why}</p></section>
        <WayIn machine={machine} spot={spot}/>
        <section><h3>"What neglect looks like"</h3><p>{spot.neglect}</p></section>
        <section>
          <h3>"Wording for the report"</h3>
          <p class="wording">{spot.wording}</p>
          <div><CopyButton label="Copy wording" text={spot.wording}/></div>
        </section>
      </div>
    </div>
  </dialog.Dialog>
}

view Verdict(machine: Machine, spot: Spot) {
  can_reach = is_reachable(machine, spot, audit.todays_kitchen)

  <section class="verdict" class.blocked={not can_reach}>
    <strong>
      if can_reach {
        "Within reach today."
      } else {
        "Out of reach today. {words.obstacle(machine, spot, audit.todays_kitchen)}."
      }
    </strong>
    <SpotTags machine={machine} spot={spot}/>
  </section>
}

view WayIn(machine: Machine, spot: Spot) {
  way = machine.way_to(spot)

  <section>
    <h3>"Parts in the way"</h3>
    <Caution machine={machine} parts={way}/>
    if way.is_empty() {
      <p>"Nothing has to come off."</p>
    } else {
      <ol class="steps">
        for position in way { <Removal machine={machine} position={position}/> }
      </ol>
    }
  </section>
}
