# Where Kitchen Grime Hides

This page is a catalog of 49 dirt traps in eight commercial kitchen machines. It shows a hygiene
auditor which of them she can reach today, prints a teardown sheet for each machine, and drafts her
report. **Every machine, drawing and spot is invented, as an illustration.** None of it is a maker's
procedure.

It's written in Stet and has no server. Stet's pages are experimental, and this one has been tried
only in Chromium. You need Node 22.15 or later, and Chromium for the tests.

    stet run --watch       # serves the page, and prints its address
    stet test --scripts    # runs the tests
    stet prove             # proves the claims
    stet release           # writes site/dist, which can be served from any folder

## A first audit

Say that you have ten minutes and no screwdriver, and the kitchen will switch its slicer off. On a
phone, the controls for steps 2 and 3 are behind "Bag and filters".

1. Open the page. It says "13 spots within reach".
2. Under "This kitchen", set the meat slicer to "Switched off". Now there are 18.
3. Under "In my bag", untick "Screwdriver". That leaves 16.
4. Open "Behind the blade guard" to see its exploded drawing, its numbered parts and what neglect
   looks like. Press "Pick", and close the entry.
5. Press "Plan my visit" and type 10. It says "Adds 3 spots: 2 high, 1 medium, 0 low. 10 min in
   all." Press "Add these picks".
6. Go to Sheets, which says "2 sheets, 10 min in all". Press "Print" for one page on the slicer and
   one on the ice machine.
7. Tick Soiled for "Behind the blade guard" and Clean for "Under the sharpener". Press "Copy
   report", and paste:

       Illustrative wording. Check it against what you saw.
       Behind the blade guard (Meat slicer): Dried meat residue was found on the slicer blade behind its guard. This surface touches ready-to-eat food. Strip, clean and sanitize it before further use.
       Between the pusher's teeth (Meat slicer): Not inspected.
       Under the sharpener (Meat slicer): Inspected and found clean.
       Along the bin door's hinge (Ice machine): Not inspected.

## The rules

Those in **bold** must always hold, whatever else changes.

### What you can reach

- Each machine is "Not here", "In service", "Switched off" or "Locked out". **One machine's setting
  never changes what you can reach on another.** A choice under "Equipment can be" sets every
  machine that's here, and shows as chosen only when some machine is here and all that are here have
  it.
- A spot is within reach when its machine is here, and every part in its way can come off with your
  tools and that machine's access. A part is in the way if it covers the spot, or another such part.
- **A part shows as removable exactly when it and every part above it can come off, on a machine
  that's here. Otherwise its row says all that you lack, or "Not in this kitchen", and the machine's
  drawing tints it.**
- If a machine isn't here, that's the only reason given for any of its spots or parts.

### Finding a spot

- You can narrow the list by machine, minutes, soil, risk or a search. Each count is the number of
  spots that choosing it would list. Matches that you can't reach go under the list, with the
  reason.
- Choosing a machine shows it opened up for the spots in the list.
- A spot's minutes cover taking its parts off, looking, and putting them back. Its illustrative risk
  is High, Medium or Low, and is on its card, entry and sheet.
- A search matches a spot when each word that you type begins a word of its text. A word is a run of
  letters and digits, case and accents don't matter, and a search with no words matches every spot.
  The text is the title, machine and soil, the parts in the way and their tools, why it hides there,
  what neglect looks like, and the wording for the report. It doesn't include the risk.

### The plan

- It takes whole minutes from 1 to 480, and proposes unpicked spots from the list as it stands.
  Nothing is picked until "Add these picks", which adds exactly the spots shown.
- **It adds only spots that you can reach, fits your minutes, and never loses a pick or finding.**
  All your picks count against the time, which is the total that Sheets would show.
- **No set of spots that fits ranks above it.** Sets rank by the most High spots, then Medium, then
  Low, and then the fewest minutes. Of two that still tie, the better one has the first spot, in
  catalog order, at which they differ.

### Sheets and the report

- A sheet removes each part in the way of your picks once, has you inspect each pick as soon as it's
  uncovered, and refits the parts in reverse order. A part that picks share is timed once.
- A pick that's out of reach, even on a machine that's not here, stays on its sheet with the reason
  and any finding. Nothing comes off for it, and it takes no time. It has Clean and Soiled boxes
  only if you've already recorded a finding there in this audit.
- The report has one line for each pick. That gives the spot's wording if it's Soiled, says that
  it's clean if it's Clean, and otherwise says "Not inspected".
- Dropping a pick erases its finding. **Nothing is cleared unless you say yes,** so that asks first
  if there is a finding, as starting another audit always does.

### Starting an audit

- **No audit starts with more access than "In service", and that includes a follow-up.**
- A first visit has all eight machines "In service" and every tool packed. "New audit" does the
  same, but keeps your bag. It clears every pick and finding.
- "Follow-up audit" is offered only while a pick is ticked Soiled. It keeps your bag, and a machine
  that's "Not here" stays so. The others start "In service", as its question says. **Its picks are
  exactly the earlier picks that weren't Clean,** even those out of reach, and **no finding from the
  earlier visit reaches its sheets or report.**

### Copying and printing

- **Whatever the page copies or prints is marked as illustrative.** "Copy wording" and "Copy report"
  begin with the line in the example, which the draft on the screen shows once. Text that you select
  and copy yourself has no mark. Every printed page has one in its bottom margin. In case a browser
  leaves that out, the catalog, an entry and each sheet have another at the top.
- Each sheet takes one upright page of A4 or Letter. It may take more in landscape, or on smaller
  paper.
- **What you print doesn't depend on an open question, or on how soon you print.** The question
  isn't printed, and is still waiting afterward. A drawing prints as it will be once it stops
  moving, which in an entry is where you left the slider if you've moved it.
- The buttons on a sheet or an entry aren't printed.

### Drawings and screens

- **Until you zoom in, no control hides any of an entry's drawing, on screen or on paper.** The zoom
  buttons are under it. When you scroll, it passes under the entry's header with the rest.
- **A key or swatch has the color of what it stands for, on screen and on paper,** with background
  graphics on or off. In high-contrast mode the drawings, keys, swatches and a sheet's letters keep
  their colors, and the chosen machine's tile is highlighted.
- On a phone, the access and the number of tools packed are beside the tally. The access reads
  "Mixed access" if the machines that are here differ, and "No machines" if none is here.
- Four cards fit a screen of 390 by 844. From 320 wide with 16 px text, and from 360 wide with text
  up to 24 px, the title and both links are inside the bar, and only the row of machines scrolls
  sideways.

### Saving

- Your bag, settings, picks and findings are kept in the browser, even if that's killed. The search,
  the other filters and the plan's minutes start afresh at a reload. An open page works without a
  signal. A reload needs a connection, though nothing is lost meanwhile.
- Each press changes just its own part of the newest save. In a tab that has missed another's save,
  a press brings that save in, so the list may differ from the count that was showing. Picks from a
  plan may then be out of reach or over your minutes, which Sheets will show. A follow-up starts
  from the newest save even if nothing there is Soiled, and a box that's ticked after its start is
  one of its findings.
- A saved finding with no pick is ignored, and so is a tick on a spot that another tab has dropped.
- An older save's one access applies to all eight machines. A save with no bag and no access opens
  with every tool and "Switched off", which is how the first version started.
- If the save can't be read, the audit starts empty. A notice on every screen says so, until you
  dismiss it or a change of yours is saved. It isn't printed. Dismissing it saves nothing, so a
  reload before any change shows it again.
- **The page never changes or deletes saved data that isn't an audit of its own.** Earlier versions
  saved under the name "audit", which any page on the same host may use. What's there is an earlier
  audit only if it can be read as one and has a bag, with its tools and access, so data that looks
  just like one is taken for one. It's deleted once there's a newer save, even a damaged one.
  Anything else there is ignored, and raises no notice.

## What is proved

The proofs cover the answers that the page works out, for any machines, bag and settings. That it
starts from the right values, shows those answers and saves them is only tested. The names in
parentheses are the files that have the claims.

- Which spots and parts you can reach is proved, as are the rules for the machines' settings.
  Another tool or more access never loses you a spot. What you're said to lack is just what stops
  you, and the tools and access listed for a spot or sheet are enough and no more. The wording is
  only tested, apart from "Not in this kitchen". (machine, kitchen, reach, words)
- Each spot that matches the filters is rightly listed as within reach or ruled out, and no other is
  listed. Each count is right, and a choice changes only its own filter, tool or machines. Which
  spots match a search is only tested. (facets)
- A sheet removes just the parts in the way of your reachable picks, each once, never one that you
  can't remove or that's still covered, and refits them in reverse. Each pick is inspected once, as
  soon as it's uncovered, or else listed as out of reach. The minutes for a spot or sheet are right,
  and the report has the right line for each pick and no others. (teardown, machine, report)
- The plan adds only listed, unpicked spots within reach, fits, ranks first and gives true totals.
  It says that your picks take too long exactly when they do, and that nothing fits only if that's
  so. That it always gives an answer is only tested. (visit, ranking)
- No finding outlasts its pick, whatever was saved. Picking, dropping or ticking one spot changes no
  other, and unticking Clean never clears Soiled, or the reverse. (checklist)
- The bag, settings, picks and findings that a new audit or a follow-up starts with are proved, and
  so is when a follow-up is offered. (audits, checklist, saved)
- Clearing away an earlier version's audit deletes only what has just been read and taken for one.
  Telling an audit from other data is only tested, and so is that nothing else touches that data.
  (earlier)

Three more proofs, in app.stet, cover every control on the page, and rely on Stet's experimental
model of pages:

- Starting another audit, and dropping a pick that has a finding, wait for your yes. That you were
  asked the right question is only tested. Changing a Clean or Soiled box doesn't ask.
- Whatever a Copy button copies begins with the illustrative line.
- Only eight named functions write the save, and only the Clean and Soiled boxes use the one that
  records a finding. That each leaves the rest of your audit alone is only tested.

Some things are checked as the code runs. A machine can't be made with a misspelled or repeated part
name, or with a part listed before one that covers it. The check on order is proved right, and the
one on names is tested. A part's number is checked against its machine wherever that isn't proved.

## What is only tested

Every other rule is only tested, and nothing checks that the invented machines are like real ones.

- The catalog's facts and risks are compared with second records, in machines/facts.txt and
  catalog.tests. That catches a later slip, but not a fact that's wrong in both places. facts.tests
  also checks that a part's tools, access and warnings fit its instruction.
- With five bags and kitchens, every card, reason, parts list and sheet is read back from the page
  and compared with a plain model. Other tests press every facet and setting, try every set of up to
  nine spots against the plan, and follow the example above.
- Saving is tried in tabs that have missed a save, with damaged saves, with about a hundred texts
  under the earlier versions' name, and by killing the browser.
- The scripts in site/test drive the built page in Chromium. They read its printouts as PDFs,
  measure it at 14 widths with text from 16 to 24 px, and check its colors in light, dark and high
  contrast. Each script begins by saying what it checks.

## The code

Under site/src, rules/ has the rules and their claims, machines/ has each machine's parts and spots,
saving/ keeps the audit in the browser, and views/ has the screens. The screens get today's audit
from audit.stet, and the search and filters from browsing.stet. Each view has its styles beside it,
and shared ones are in site/style.css and site/styles.

The machines have no picture files. plates/ models each one from boxes, rods and recesses, and
drawing/ projects those into SVG line art. To add a machine, write it in machines/ and plates/, list
it in catalog.stet and atlas.stet, and record it in machines/facts.txt and catalog.tests. The plan
tries every set of one machine's spots, so each new spot doubles that machine's share of the work.
With all 49 spots and 480 minutes, it takes about 20 ms on a desktop.

The page uses Stet's look, icons, dialog, toasts, data_table and zoomable. It leaves out:

- tree_view, because a part can be under several others, so the parts aren't a tree.
- MultiSelect, because each facet's count should be in sight without opening a list.
- data_table for the machines' settings, because those are radio buttons, and not records to sort.
- dialog for the plan, because the search and filters that it follows have to stay within reach.
- toasts for the notice about a damaged save, because one that stays would cover a phone's list, and
  can't be taken back once a change is saved.
- tabs, because the catalog and the sheets are links with addresses of their own.
- tooltips, because the page is meant for a phone, so its hints are written out.
