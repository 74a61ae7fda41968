// One machine's teardown sheet, which is laid out to be printed.
import icons { Icon }
import ../audit
import ../rules/machine { Machine, Spot }
import ../rules/reach { kit_for }
import ../rules/teardown { Sheet }
import ../words
import ./figure { Balloons, Figure, Pin, Pose, plate_of }
import ./findings { FindingBoxes }
import ./links { SpotLink }
import ./pick_button { drop_pick }
import ./removal { Caution, Removal }
import ./tags { KitTags, MinutesTag, RiskTag }

pub view TeardownSheet(machine: Machine) {
  sheet = audit.sheet_for(machine)

  <article class="teardown" aria-label={machine.name}>
    <header>
      <div>
        <p class="eyebrow">"Teardown sheet · Illustrative, not a maker's procedure"</p>
        <h3>{machine.name}</h3>
      </div>
      <p class="blanks"><span>"Site"</span><span>"Date"</span><span>"Auditor"</span></p>
    </header>
    if not sheet.looks.is_empty() {
      <div class="procedure">
        <Briefing machine={machine} sheet={sheet}/>
        <Drawing machine={machine} sheet={sheet}/>
        <StripDown machine={machine} sheet={sheet}/>
        <BuildUp machine={machine} sheet={sheet}/>
      </div>
    }
    if not sheet.missed.is_empty() { <Missed machine={machine} sheet={sheet}/> }
  </article>
}

view Briefing(machine: Machine, sheet: Sheet) {
  <section class="briefing">
    <ul class="tags">
      <MinutesTag minutes={sheet.minutes(machine)}/>
      <KitTags needed={kit_for(machine, sheet.removals)}/>
    </ul>
    <Caution machine={machine} parts={sheet.removals}/>
  </section>
}

view Drawing(machine: Machine, sheet: Sheet) {
  (drawn, off) = (plate_of(machine.id), sheet.removals)

  <Figure
    drawn={drawn}
    pose={Pose { off, lit: off, soiled: sheet.spots() }}
    frame={drawn.frame(off)}
    label="{machine.name}, exploded"
  >
    <Balloons drawn={drawn} off={off}/>
    for spot in sheet.spots() { <Pin machine={machine} spot={spot} off={off}/> }
  </Figure>
}

view StripDown(machine: Machine, sheet: Sheet) {
  <section class="strip-down">
    <h4>"Take off and inspect"</h4>
    <ol class="steps">
      for spot in sheet.spots_after(0) { <Inspection machine={machine} spot={spot}/> }
      for step, position in sheet.removals key position {
        <Removal machine={machine} position={position}/>
        for spot in sheet.spots_after(step + 1) { <Inspection machine={machine} spot={spot}/> }
      }
    </ol>
  </section>
}

view Inspection(machine: Machine, spot: Spot) {
  <li class="step inspection" data-soil={spot.soil}>
    <span class="part-number letter">{machine.letter_of(spot)}</span>
    <div>
      <SpotHeading spot={spot}/>
      <p>{spot.neglect}</p>
      <FindingBoxes spot={spot}/>
    </div>
  </li>
}

view SpotHeading(spot: Spot) {
  <div class="spot-heading">
    <strong><SpotLink class="quiet" id={spot.id}>{spot.title}</SpotLink></strong>
    <RiskTag risk={spot.risk}/>
    <button
      class="ghost icon small screen-only"
      aria-label="Drop {spot.title}"
      on.click={await drop_pick(spot)}
    >
      <Icon name={icons.x}/>
    </button>
  </div>
}

view BuildUp(machine: Machine, sheet: Sheet) {
  <section class="build-up">
    <h4>"Refit, in this order"</h4>
    if sheet.refits.is_empty() { <p>"Nothing came off."</p> }
    <ol class="steps">
      for position in sheet.refits {
        part = machine.parts[position]
        <li class="step">
          <span class="part-number">"{position + 1}"</span>
          <div><strong>{part.name}</strong>" {part.refit}"</div>
        </li>
      }
    </ol>
  </section>
}

view Missed(machine: Machine, sheet: Sheet) {
  <section class="missed">
    <h4>"Picked, but out of reach today"</h4>
    <ul class="steps">
      for spot in sheet.missed {
        <MissedSpot key={audit.follow_ups} machine={machine} spot={spot}/>
      }
    </ul>
  </section>
}

view MissedSpot(machine: Machine, spot: Spot) {
  // The boxes stay after she unticks one, so that she can tick again, but not into a follow-up.
  var had_finding = audit.finding_at(spot) is not none

  <li>
    <SpotHeading spot={spot}/>
    <p class="lacking">{words.obstacle(machine, spot, audit.todays_kitchen)}</p>
    if @had_finding or audit.finding_at(spot) is not none { <FindingBoxes spot={spot}/> }
  </li>
}
