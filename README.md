# Where Kitchen Grime Hides

A catalog of 49 dirt traps in eight commercial kitchen machines, for a hygiene auditor who wants the
places that nobody opens. **Every machine, drawing and spot is invented, as an illustration.** None
of it is a maker's procedure.

It's a web page with no server, written in Stet. Stet's pages are experimental, and this one has
been tried only in Chromium.

    stet run --watch       # serves it, and prints its address
    stet test --scripts    # needs Node 22.15 or later, and Chromium
    stet prove
    stet release           # writes site/dist, which can be served from any folder

## Using it

1. Say which machines are here and how far each can be stopped, and untick the tools that you left
   behind.
2. Narrow the list by machine, minutes, soil, risk or a search. Choosing a machine shows it opened up
   for the spots in the list. Those that you can't reach are under the list, with the reason.
3. Open a spot for its exploded drawing, its numbered parts, what neglect looks like, and wording
   for a report.
4. Pick spots, or press "Plan my visit" to have the page propose the best ones for your minutes.
5. Go to Sheets to print one teardown sheet for each machine. Ticking Clean or Soiled there drafts
   your report.
6. If you found something soiled, copy your report, and press "Follow-up audit" for your next visit.

A spot's minutes cover taking its parts off, looking, and putting them back. A pick that's out of
reach stays on its sheet with the reason, and nothing comes off for it. It has Clean and Soiled boxes
only if you've already recorded a finding there in this audit. Dropping a pick erases its finding, so
it asks first if there is one.

An open page works without a signal, but **a reload needs a connection.** Nothing is lost meanwhile.
**One page for each machine means upright A4 or Letter.** A sheet may take more in landscape, or on
smaller paper.

## Its rules

These must always hold:

- A new audit never starts with more access than "In service". That includes a follow-up.
- A part shows as removable exactly when it and every part above it can come off with your tools and
  access, on a machine that's here. Otherwise its row says all that you lack for those parts, or "Not
  in this kitchen", and the machine's drawing tints it.
- Whatever the page copies or prints is marked as illustrative.
- A plan adds only spots that you can reach, fits your minutes, and never loses a pick or finding.
- No set of spots that fits ranks above the plan.
- One machine's setting never changes what you can reach on another.
- A follow-up's picks are exactly the earlier picks that weren't Clean.
- No finding from the earlier visit reaches the follow-up's sheets or report.
- Nothing is cleared unless you say yes.
- The page never changes or deletes saved data that isn't an audit of its own.
- What you print doesn't depend on an open question, or on how soon you print.
- Until you zoom in, no control hides any of an entry's drawing, on screen or on paper. When you
  scroll, it passes under the entry's header, as the rest of the entry does.
- A key or swatch has the color of what it stands for, on screen and on paper.

**This kitchen.** Each machine is "Not here", "In service", "Switched off" or "Locked out", and
everything about it follows its own setting. Every spot and part of one that's not here is out of
reach, and the only reason given is "Not in this kitchen". Its picks and findings stay. The three
choices under "Equipment can be" set every machine that's here, and one shows as chosen only when
some machine is here and all that are here have it.

**Risk.** Each spot has an illustrative risk of High, Medium or Low, on its card, entry and sheet.
It has a facet, and the search doesn't read it.

**The plan** takes whole minutes from 1 to 480, which last until a reload. It proposes unpicked
spots from the list as it stands, with your search and filters. All your picks stay and count against
the time, which is the total that Sheets would show. Of the sets that fit, it takes the one with the
most High spots, then the most Medium, then the most Low, then the fewest minutes. Of two that still
tie, it takes the one that has the first spot, in catalog order, at which they differ. Nothing is
picked until you press "Add these picks", which adds exactly the spots shown.

**A new audit.** A first visit starts with all eight machines "In service", and every tool packed.
New audit clears the picks and findings, puts all eight "In service", and leaves the bag as it is. An
audit that's already saved keeps its settings, and an older save's one access applies to all eight.

**A follow-up** is a new audit of the same kitchen. Sheets offers it only while a pick is ticked
Soiled, and asks first. It keeps the picks that were Soiled or had no finding, even those out of
reach, drops the Clean ones, and clears every finding. The bag stays as it is, a machine that's "Not
here" stays so, and all the others start "In service", as its question says.

**Copying and printing.** Copy wording and Copy report begin with the line "Illustrative wording.
Check it against what you saw." The draft on the screen shows it once too. Every printed page has a
mark in its bottom margin. Where a browser doesn't print that margin, the catalog, an entry and each
sheet still have one at the top. An open question isn't printed, and is still waiting afterward. A
drawing is printed as it will be once it has stopped moving, which in an entry is where you left the
slider if you've moved it. An entry's zoom buttons are under its drawing, and aren't printed. Keys
and swatches print in their colors, whether or not background graphics are on.

**The search.** A spot matches when each word that you type begins a word of its text. A word is a
run of letters and digits, case and accents don't matter, and a search with no words matches every
spot. The text is the spot's title, machine and soil, the parts in its way, the tools that those
take, why it hides there, what neglect looks like, and its wording for the report.

**Saving.** Your bag, settings, picks and findings are kept in the browser, even if that's killed,
and the other filters start afresh at a reload.

- A saved finding that has no pick is ignored.
- A tick on a spot that another tab has dropped is ignored.
- Each press changes just its own part of the newest save. So in a tab that has missed another's
  save, a press brings that save in, even though the list may then differ from the count that was
  showing. Likewise "Add these picks" adds exactly the spots that were showing, though the newer save
  may put one out of reach or the total over your minutes. Sheets then shows that.
- A follow-up starts from the newest save, even if that no longer has a Soiled pick. A box that you
  tick afterward is a finding of the follow-up, even in a tab that had missed its start.
- If this version's save can't be read, the audit starts empty, and a notice on every screen says so
  until you dismiss it or a change of yours is saved. It isn't printed. Dismissing it saves nothing,
  so a reload before any change shows it again.
- Earlier versions saved under the name "audit", which any page on the same host may use. What's
  there is an earlier audit only if it can be read as one and has a bag, with its tools and access.
  Anything else is ignored, raises no notice, and is never changed or deleted. **Data that looks
  just like an earlier audit is taken for one.**
- An earlier audit is deleted once there's a newer save, even a damaged one.

**On a phone,** the access and the number of tools packed are beside the tally, and four cards fit on
a screen of 390 by 844. If the machines that are here differ, the access reads "Mixed access", and if
none is here, "No machines". From 320 wide with the usual 16 px text, and from 360 wide with text up
to 24 px, the whole title and both links are inside the bar, and no screen scrolls sideways. Only
the row of machines does, within itself.

**In high-contrast mode,** the chosen machine's tile is highlighted. The drawings keep their tints,
and so do their keys, the soils' swatches and a sheet's letters.

### Proved

These rules are proved for any machine, bag and settings, in the files named. The proofs cover the
answers that the page works out. **That it starts from the right values, shows those answers and
saves them is only tested.**

- **A spot is reachable exactly when its machine is here and every part in its way can come off**
  with your tools and that machine's access. A part is in the way if it covers the spot, or covers
  another part that's in the way. Another tool or more access never loses you a spot. (machine.stet,
  reach.stet)
- **A part is removable exactly when its machine is here, and it and every part above it can come
  off.** (machine.stet, reach.stet)
- **What you lack for a spot or part is just what stops you.** If its machine isn't here, the only
  reason is "Not in this kitchen". The wording of the other reasons is only tested. (reach.stet,
  words.stet)
- **The tools and access listed for a spot or sheet are enough, and no more than it needs.** Wording
  such as "First have the machine locked out" is only tested. (reach.stet)
- **Setting one machine never changes what you can reach on another.** A choice under "Equipment can
  be" sets just the machines that are here. It counts as chosen exactly when some machine is here
  and all that are here have it. (kitchen.stet, facets.stet)
- **Each spot that matches your filters is listed as either within reach or ruled out,** whichever
  it is, and no other spot is listed. Which spots match your search is only tested. (facets.stet)
- **Each count is the number of spots that choosing it would list.** A choice changes only its own
  filter, tool or machines. (facets.stet)
- **A sheet removes each part once, and refits them in reverse order.** It removes just the parts in
  the way of your reachable picks, never one that you can't remove, and never one that's still
  covered. Each pick is either inspected once, as soon as it's uncovered, or listed as out of reach.
  (teardown.stet)
- **A spot's or a sheet's minutes count each look, and each part in the way once.** A pick that's out
  of reach adds nothing. (machine.stet, teardown.stet)
- **A plan adds only spots that are listed, unpicked and within reach, and fits your minutes.** Its
  minutes include all your picks, and its counts of each risk are right. (visit.stet)
- **No set that fits ranks above the plan,** ties included. It says that your picks take too long
  exactly when they do, and that nothing fits only if no spot could be added. That it always gives
  an answer is only tested. (visit.stet, ranking.stet)
- **No finding outlasts its pick,** whatever was saved, so a new pick has none. Picking, dropping or
  ticking one spot changes no other, and unticking Clean never clears Soiled, or the reverse.
  (checklist.stet)
- **The report has one line for each pick, and no others.** The line gives the spot's wording if it's
  Soiled, says that it's clean if it's Clean, and otherwise says "Not inspected". (report.stet)
- **A new audit has every machine "In service", and no picks or findings.** (audit.stet)
- **A follow-up has exactly the earlier picks that weren't Clean, and no findings.** It has the same
  bag and the same machines, and each that's here is "In service". (audit.stet, checklist.stet)
- **A follow-up is offered exactly when a pick is ticked Soiled.** (checklist.stet)
- **Clearing away an earlier version's audit deletes only what has just been read and taken for
  one.** Telling an audit from other data is only tested, and so is that nothing else on the page
  touches that data. (audit.stet)

These are proved of every control on the page, and rely on Stet's experimental model of pages
(app.stet):

- **New audit, a follow-up, and dropping a pick that has a finding each wait for your yes.** That you
  were asked the right question is only tested. Changing a Clean or Soiled box, or dropping a pick
  that has no finding, doesn't ask.
- **Whatever the page's Copy buttons copy begins with the illustrative line.** Text that you select
  and copy yourself has no mark.
- **Only eight named functions in audit.stet write the save,** and only the Clean and Soiled boxes
  use the one that records a finding. What each writes is only tested. So it's tested, and not
  proved, that picking a spot, adding a plan or changing a setting leaves the rest of your saved
  audit alone.

### Checked as the code runs

- A machine can't be made with a misspelled or repeated part name, or with a part listed before one
  that covers it. The check on order is proved right, and the one on names is tested.
- A part's number has to be one of its machine's, wherever that isn't proved.

### Only tested

- **The catalog's facts.** site/src/machines/facts.txt is a second record of each part's covers,
  tools, access and minutes, and of each spot's soil, way in and minutes. It catches a later slip,
  but not a fact that's wrong in both places. A part's tools also have to fit its instruction, so
  "four screws" needs a screwdriver, and whatever speaks of wiring or a drive needs a lock-out. If a
  machine's caution speaks of heat or draining, each step short of a lock-out begins with a warning,
  or is listed in facts.tests as needing none. catalog.tests has a second record of the risks.
- **That the page passes the right values to the rules, and shows their answers.** With five
  different bags and kitchens, every card, reason, parts list and sheet is read back and compared
  with a plain model. Other tests press every facet and setting, and count the cards. The plan is
  read back in worked cases, and its rule is compared with a model that tries every set of up to nine
  spots.
- **Printing.** site/test/print.mjs prints upright A4 and Letter in Chromium, with one pick on each
  machine and then with all of them, and finds each machine alone on one page, with its risks. It
  also finds the mark on every page of each screen's printout. print_question.mjs prints with each
  question open, and again without it, and finds the two PDFs the same. print_early.mjs does
  likewise just after each kind of press that changes a drawing, and again once all is still.
- **Saving.** site/test/crash.mjs kills Chromium during an audit, and finds it all there afterward.
  Each tool, access level and box, a machine's setting, "Add these picks" and "Follow-up audit" are
  also pressed in a tab that has missed another's save. About a hundred texts, more or less like an
  audit, are put under the earlier versions' name, before and during a visit.
- **A phone's layout.** site/test/phone.mjs measures each screen at 14 widths, with text from 16 to
  24 px, and finds that it fits and that no bar hides the keyboard's focus.
- **That nothing lies over an entry's drawing.** site/test/uncovered.mjs measures all 49 entries at
  four sizes of screen and with the print styles, and one entry at each of phone.mjs's sizes. It
  tries every place of the slider, with "Whole machine" off and on. print_entry.mjs prints two
  entries, and finds each PDF the same as with no buttons on the page.
- **The colors of keys and swatches.** site/test/print_keys.mjs compares each with its part or pin,
  in light and dark, and reads its color from the PDF, with background graphics off and on. It does
  so on the catalog with one machine chosen, the drawer with all 49 cards, an entry and the sheets.
- **High-contrast mode.** site/test/contrast.mjs forces a light and a dark scheme, and finds that
  each choice shows and that each key matches its parts.
- That a follow-up takes the boxes away from a pick that's out of reach, in every open tab, and that
  its button works by keyboard and isn't printed.
- The search, the notice about a damaged save, and the drawings.

Nothing checks that the invented machines are like real ones.

## The code

Under site/src, rules/ has the rules, machines/ has each machine's parts and spots, and views/ has
the screens. audit.stet and browsing.stet hold the state. There are no picture files for the
machines: plates/ models each one from boxes, rods and recesses, and drawing/ projects those into
SVG line art. To add a machine, write it in machines/ and plates/, list it in catalog.stet and
atlas.stet, and record it in machines/facts.txt and catalog.tests.

The plan tries every set of one machine's spots, and then combines the machines minute by minute. So
each spot that's added to a machine doubles that machine's share of the work. With all 49 spots and
480 minutes, it took about 20 ms in Chromium on a desktop processor.

The page uses Stet's look, icons, dialog, toasts, data_table and zoomable. It leaves these out:

- tree_view, because a part can be under several others, so the parts aren't a tree.
- combobox's MultiSelect, because each facet's count should be in sight without opening a list.
- data_table for the machines' settings, because those are eight groups of radio buttons, and not
  records to read or sort.
- dialog for the plan, because it follows the search and filters, which have to stay within reach.
- toasts for the notice about a damaged save, because a toast that stays would cover part of a
  phone's list, and `toasts.show` can't take one back once a change is saved.
- tabs, because the catalog and the sheets are links with addresses of their own.
- tooltips, because the page is meant for a phone in a kitchen, so its hints are written out.
