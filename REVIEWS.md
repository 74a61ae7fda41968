# Reviews

## 2027-01-08, of commit 9cd9688

I found two small bugs, and none in reach, counts, sheets, the plan or the follow-up's picks.

"The lunch audit" is a first visit with "Along the bin door's hinge" and "The lid's hinge channel"
ticked Clean, "Behind the bin baffle" ticked Soiled, and "Inside the grease cup" picked but unticked.

### Bugs

1. **Printing while a question is open gives blank sheets.**
   - Input: in the lunch audit, press "Follow-up audit". Told that the findings will be cleared,
     print from the browser, without answering.
   - Right answer: the three sheets with their ticks, since SPEC.md has one printable sheet for each
     machine. If she takes the printout as her record and says yes, the findings are gone.
   - What it did: three pages with no sheet in sight. The first has the question, "Cancel" and
     "Start follow-up", and the other two have only the mark in the margin. New audit's question
     does the same. The sheets' text is still in the PDF, so this shows only when you look at the
     pages. After Cancel, they print properly.
2. **On a narrow phone, the page's title is cut off.** The follow-up's author noticed this too.
   - Input: the lunch audit, at 320 by 568.
   - Right answer: the whole title inside the yellow bar, as at 360 wide.
   - What it did: the title took four lines. The top of "Where" was off the screen, and the bar's
     bottom edge ran through "Hides". The controls still worked.

### For the owner to decide

I saw each of these. They follow README.md, but could hurt her.

1. **A follow-up doesn't keep "Switched off" or "Locked out",** though its ticket says that the
   machines keep their settings. This is README.md's open question. Switch the slicer off, tick
   Soiled for "Behind the blade guard", and accept a follow-up. Sheets says "1 sheet, 0 min in all",
   and has no steps or boxes for that spot until she sets the slicer again. The question does say
   that machines start "In service", and your earlier rule for a new audit asks for that.
2. **In a follow-up, one press drops a spot that was soiled.** Accept a follow-up to the lunch audit,
   and press the baffle's ×. It goes with no question, since it no longer has a finding, and nothing
   on the page says that it was the reason for the visit.
3. **A question that's left open applies to a later audit.** Press "Follow-up audit" in one tab. In
   another, start the follow-up, and tick the baffle Clean and the cup Soiled. The first tab is still
   asking, and a yes there clears the second visit's findings and drops the baffle.
4. **A tab that has missed another's save can lose or misplace a finding.** I had to stage these by
   writing the save behind the tab's back. A real tab caught up, even after being frozen or left by
   a link and reached by Back.
   - Another tab ticks the cup Soiled. This one's Copy report still says "Not inspected" for it, and
     its follow-up then clears the finding, which is in no report.
   - Another tab starts the follow-up. This one still shows the first visit, and she corrects the
     baffle to Clean. The follow-up's report then says "Inspected and found clean."
5. **Text that she selects by hand has no illustrative mark.** Selecting the baffle's line in the
   draft gives "Pink slime coated the drop zone…", with nothing to say that it's invented.

### What I tried

All of it was on the built page in Chromium. I tried no other browser, and no real phone.

- The follow-up ticket's six cases by mouse, and the button by keyboard and at four phone sizes.
- About 1,250 random presses of facets, settings and tools, mixed with plans, ticks, reloads, new
  audits and 41 follow-ups. The lists, counts, sheets and report agreed with a separate model of
  facts.txt. So did 112 plans, against trying every set, and 137 printouts had one page a machine.
- Double clicks and double taps on ×, Back with a question open, and two tabs changing one audit.
- Damaged saves, an older version's save, storage that's full or blocked, and a clock 400 days on.
- Killing the browser just after a follow-up. The follow-up came back, after the earlier audit had
  shown for a fifth of a second. A pick that a script made in such a moment was lost.
- Odd searches and minutes, all 49 spots in 480 minutes, each entry's drawing for numbers that are
  cut off or overlap, and printing in dark mode and of an entry over two pages.
- "Add these picks" in a tab that's behind, which does what the ticket settled.

## 2027-01-08, second review, of commit 127d8cc

The code is the same as above, so I looked where that review didn't. I found three small bugs, each
in an uncommon situation, and no wrong answer about reach, counts or a sheet's steps.

### Bugs

1. **It takes another page's saved data for an old audit, and then deletes it.** This needs a second
   page on the same host that saves under the name "audit". I staged that with a page of my own.
   - Input: serve this page from /grime/. From a page outside that folder, run
     `localStorage.audit = '{"site":"Cafe","notes":["a week of notes"]}'`. Make a first visit to
     /grime/, and pick a spot.
   - Right answer: "In service", 13 spots within reach, and the other page's data left alone.
     README.md says that the page can be served from any folder, and that a new audit never starts
     with more access than "In service".
   - What it did: it started at "Switched off", with 32 spots within reach and no notice. The pick
     deleted the other page's data. With a JSON list there instead, a first visit said "Your saved
     audit couldn't be read", and the pick deleted that too.
2. **In high-contrast mode, the row of machines doesn't show which one is chosen.**
   - Input: turn on forced colors (I used Chromium's emulation), and click "Ice machine".
   - Right answer: its tile stands out, as the chosen option of every other facet does in that mode.
   - What it did: all nine tiles looked alike. Under the machine's drawing, the keys for "Off, for
     the spots below" and "Needs more than you have" were also two identical empty boxes, though the
     drawing kept both tints. The list was right, and the heading beside the drawing named the machine.
3. **Printing at once gives drawings without their part numbers.** It takes a quick hand.
   - Input: in the lunch audit, go from Catalog to Sheets, and print a fifth of a second later.
   - Right answer: numbered parts, as SPEC.md asks, since the steps refer to those numbers.
   - What it did: the ice machine's drawing had no numbers or guide lines. They finish fading in
     after about two thirds of a second. An entry takes longer: "Inside the ring guard", printed a
     second after it opened, had only two of its five parts numbered, and the spot still covered.

The earlier review's second bug is wider than it says. With the browser's text at 20 px and four
picks, the title is cut off at 390 wide too, and Sheets scrolls sideways at 360. At 24 px it does so
at 390.

### For the owner to decide

1. **A slip on an out-of-reach pick can't be undone on Sheets after a reload.** In the lunch audit,
   set the ice machine to "Not here", untick the baffle's Soiled, and reload. Its boxes are gone, so
   she has to say that the machine is here in order to tick it again.
2. **With no signal, a reload locks her out of her sheets.** An open page works offline and saves
   her ticks. A reload gives the browser's error page until the signal is back. Nothing is lost. My
   server sent no caching headers.
3. **Dropping a pick by keyboard loses her place.** After Enter on an × on the second of five sheets,
   the next Tab goes to "Follow-up audit", at the top of the page.
4. **A full sheet takes two pages in landscape or on A5.** All 49 picks gave 16 pages. README.md
   speaks only of A4 and Letter, and doesn't say that they have to be upright.

### What I tried

All of it was on the built page in Chromium. I tried no other browser, and no real phone or printer.

- Serving from a subfolder and from an address that isn't secure, with both Copy buttons pasted back.
- Links straight to an entry, bad addresses, Forward, reloading an entry, and opening and closing 70
  entries, which is more than the browser's history holds. At a script's pace of 70 ms a press, Close
  sometimes ended on Sheets instead of the catalog. I didn't find why, and at 400 ms it never did.
- The drawing of every set of picks on every machine, for numbers and pins that are missing, cut off
  or overlapping. Each card's pin at six screen sizes, each machine's numbers against its parts
  list, and an entry's slider, "Whole machine" and zoom.
- All 49 picks ticked Soiled, printed on Letter with 24 bags and access levels, from a desktop and a
  phone. Each gave eight pages. Also printing with larger text, with a toast showing, and the catalog.
- Holding Enter on × and New audit, double clicks on Close, and a double tap on an × that lay just
  where "Drop both" appears. None lost a finding, or a pick that she hadn't dropped.
- Every machine "Not here" and then one brought back, searching by an input method, and typing with
  the plan open on a processor slowed four times. Keys took under a quarter of a second, but going
  from no cards back to all 49 took 1.4 s.
