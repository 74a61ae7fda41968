# Reviews

## 2027-01-08, of commit 9cd9688

I found two small bugs, and none in reach, counts, sheets, the plan or the follow-up's picks.

"The lunch audit" is a first visit with "Along the bin door's hinge" and "The lid's hinge channel"
ticked Clean, "Behind the bin baffle" ticked Soiled, and "Inside the grease cup" picked but unticked.

### Bugs

1. **Printing while a question is open gives blank sheets.**
   - Input: in the lunch audit, press "Follow-up audit". Told that the findings will be cleared,
     print from the browser, without answering.
   - Right answer: the three sheets with their ticks, since SPEC.md has one printable sheet for each
     machine. If she takes the printout as her record and says yes, the findings are gone.
   - What it did: three pages with no sheet in sight. The first has the question, "Cancel" and
     "Start follow-up", and the other two have only the mark in the margin. New audit's question
     does the same. The sheets' text is still in the PDF, so this shows only when you look at the
     pages. After Cancel, they print properly.
2. **On a narrow phone, the page's title is cut off.** The follow-up's author noticed this too.
   - Input: the lunch audit, at 320 by 568.
   - Right answer: the whole title inside the yellow bar, as at 360 wide.
   - What it did: the title took four lines. The top of "Where" was off the screen, and the bar's
     bottom edge ran through "Hides". The controls still worked.

### For the owner to decide

I saw each of these. They follow README.md, but could hurt her.

1. **A follow-up doesn't keep "Switched off" or "Locked out",** though its ticket says that the
   machines keep their settings. This is README.md's open question. Switch the slicer off, tick
   Soiled for "Behind the blade guard", and accept a follow-up. Sheets says "1 sheet, 0 min in all",
   and has no steps or boxes for that spot until she sets the slicer again. The question does say
   that machines start "In service", and your earlier rule for a new audit asks for that.
2. **In a follow-up, one press drops a spot that was soiled.** Accept a follow-up to the lunch audit,
   and press the baffle's ×. It goes with no question, since it no longer has a finding, and nothing
   on the page says that it was the reason for the visit.
3. **A question that's left open applies to a later audit.** Press "Follow-up audit" in one tab. In
   another, start the follow-up, and tick the baffle Clean and the cup Soiled. The first tab is still
   asking, and a yes there clears the second visit's findings and drops the baffle.
4. **A tab that has missed another's save can lose or misplace a finding.** I had to stage these by
   writing the save behind the tab's back. A real tab caught up, even after being frozen or left by
   a link and reached by Back.
   - Another tab ticks the cup Soiled. This one's Copy report still says "Not inspected" for it, and
     its follow-up then clears the finding, which is in no report.
   - Another tab starts the follow-up. This one still shows the first visit, and she corrects the
     baffle to Clean. The follow-up's report then says "Inspected and found clean."
5. **Text that she selects by hand has no illustrative mark.** Selecting the baffle's line in the
   draft gives "Pink slime coated the drop zone…", with nothing to say that it's invented.

### What I tried

All of it was on the built page in Chromium. I tried no other browser, and no real phone.

- The follow-up ticket's six cases by mouse, and the button by keyboard and at four phone sizes.
- About 1,250 random presses of facets, settings and tools, mixed with plans, ticks, reloads, new
  audits and 41 follow-ups. The lists, counts, sheets and report agreed with a separate model of
  facts.txt. So did 112 plans, against trying every set, and 137 printouts had one page a machine.
- Double clicks and double taps on ×, Back with a question open, and two tabs changing one audit.
- Damaged saves, an older version's save, storage that's full or blocked, and a clock 400 days on.
- Killing the browser just after a follow-up. The follow-up came back, after the earlier audit had
  shown for a fifth of a second. A pick that a script made in such a moment was lost.
- Odd searches and minutes, all 49 spots in 480 minutes, each entry's drawing for numbers that are
  cut off or overlap, and printing in dark mode and of an entry over two pages.
- "Add these picks" in a tab that's behind, which does what the ticket settled.
