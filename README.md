# Where Kitchen Grime Hides

A catalog of 49 dirt traps in eight commercial kitchen machines, for a hygiene auditor who wants the
places that nobody opens. **Every machine, drawing and spot is invented, as an illustration.** None
of it is a maker's procedure.

It's a web page with no server, written in Stet. Stet's pages are experimental, and this one has
been tried only in Chromium.

    stet run --watch    # serves it, and prints its address
    stet test           # needs Node 22.15 or later, and Chromium
    stet prove
    stet release        # writes site/dist, which can be served from any folder

## Using it

1. Say how far the equipment can be stopped, and untick the tools that you left behind.
2. Narrow the list by machine, minutes, soil or a search. Choosing a machine shows it opened up for
   the spots in the list. Those that you can't reach are under the list, with the reason.
3. Open a spot for its exploded drawing, its numbered parts, what neglect looks like, and wording
   for a report.
4. Pick spots, and go to Sheets to print one teardown sheet for each machine. Ticking Clean or
   Soiled there drafts your report.

A spot's minutes cover taking its parts off, looking, and putting them back. A pick that's out of
reach stays on its sheet with the reason, and nothing comes off for it. Dropping a pick erases its
finding. Your bag, access, picks and findings are kept in the browser, and the other filters start
afresh at a reload.

## Its rules

These are proved, for any machine and any bag, about the functions in site/src/rules:

- **A spot is reachable exactly when every part in its way can come off** with your tools and
  access. A part is in the way if it covers the spot, or covers another part that's in the way.
  Another tool or more access never loses you a spot. (machine.stet, reach.stet)
- **Each facet's count is the length of the list that choosing it gives.** That list has only
  reachable spots, and the ruled-out list has none. (facets.stet)
- **A sheet removes each part once, and refits them in reverse order.** It removes just the parts in
  the way of your reachable picks, never one that you can't remove, and never one that's still
  covered. Each pick is either inspected, once it's bare, or listed as out of reach. (teardown.stet)

These are only tested:

- That the page passes the right values to those functions and shows their answers. One test presses
  every facet and counts the cards.
- Which spots match a machine, a soil, a time limit or a search, and what each choice changes.
- The minutes, the lists of tools that are needed or missing, the report, and saving.
- The drawings, the layout on a phone, and that a machine with all its spots picked and in reach
  fits one page of A4 or Letter.

Nothing checks that the invented machines are like real ones.

## The code

Under site/src, rules/ has the rules, machines/ has each machine's parts and spots, and views/ has
the screens. audit.stet and browsing.stet hold the state. There are no picture files for the
machines: plates/ models each one from boxes, rods and recesses, and drawing/ projects those into
SVG line art. To add a machine, write it in machines/ and plates/, and list it in catalog.stet and
atlas.stet.

The page uses Stet's look, icons, dialog, toasts, data_table and zoomable. It leaves these out:

- tree_view, because a part can be under several others, so the parts aren't a tree.
- combobox's MultiSelect, because each facet's count should be in sight without opening a list.
- tabs, because the catalog and the sheets are links with addresses of their own.
- tooltips, because the page is meant for a phone in a kitchen, so its hints are written out.
