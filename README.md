# Cutaway

A computer parts picker for first-time builders. You choose invented parts, and the page seats each
one in a cutaway case, showing the room, power and data lanes that it takes from the others. Out
comes a shopping list that says where every part and cable goes.

It's a web page with no server, written in Stet. **Stet's pages are experimental,** and this one has
only been tried in Chromium.

    stet run --watch    # serves it, and prints the address. It needs Node 22.15 or later.
    stet prove
    stet test           # The page tests need Chromium.

## Using it

- **Choose parts** from the shelves. Each says beforehand where it would go, and what it would
  cover, slow or switch off. Or start from one of the examples, most of which hide a mistake.
- **Move a part** by dragging it, or by clicking it and then a socket, which also works by touch.
  Drag a drive onto a SATA port to move its cable. With the keyboard, Tab to a part and press Enter.
  Delete removes it, Escape puts it down, and Ctrl+Z undoes.
- **Read the checkup.** It names what's responsible for each problem, and offers a move if it finds
  one that helps. Below the drawing is a map of the data lanes.
- **Make it work** shows priced plans that mend the whole build, when single moves aren't enough.
- **Take the list** by copying, downloading or printing it. The build is saved in your browser, and
  Share copies a link to it, with the page's whole address. If the browser won't copy, a message
  shows that link.

## Quantities on the list

- Two or more seated parts of one model share a line, such as "2 × Ledger 16 GB" for "$98 ($49 each)".
  It stands where the first of them would. Parts of different models never share one.
- Its place gives their sockets in order. Their cables follow in that order, each beginning with its
  part's socket, as in "Bay 1: Data from SATA 3".
- Each of them that's flagged has its own warning, which begins with its socket too, as in "Bay 3: It
  is switched off." A warning calls a culprit what the drawing and the checkup do, "#2" and all.
- Two or more SATA cables share a line, just after the last seated drive's, whichever models they
  serve. It gives each one's run, in the order of the bays.
- A part on the bench keeps a line of its own, and isn't in any count. So three Granaries with one on
  the bench read "2 × Granary 12 TB", and lower down "Granary 12 TB #3", "not counted".
- A model that's seated only once has a line with no count, under the part's own name, such as
  "Octopus 8 #2". A lone SATA cable's line names its drive.
- Sorting by Part ignores the count, and sorting by Price goes by the whole line's price.
- The list reads the same on the page, and when it's copied, downloaded or printed.

## Make it work

While a build has a flag, an overload or a part on the bench, the checkup offers Make it work. It
shows plans, each of which seats every part, with no flag and no overload.

- A plan may move any part or cable, and may swap the case, board, supply, cooler and processor. It
  never swaps memory, cards or drives, and adds and removes nothing.
- A processor is only swapped for one with more cores. One with graphics stays, unless the build has
  a graphics card, seated or benched. A supply that's swapped in carries the draw at 90% of its rating
  or less.
- "Fewest swaps" has the fewest, and then the lowest total. "Lowest price" has the lowest total, and
  then the fewest swaps. A plan that's both is shown once. Other ties go by the catalog's order.
- Of the ways to arrange its parts, a plan takes one that moves the fewest parts, and then the fewest
  cables. On a new board or in a new case, keeping a socket of the same name counts as not moving.
- A plan's prices add up from the list's total. So a benched cooler or processor that's swapped adds
  its own price as a benched part, and its swap adds the difference.
- If the build has a processor and no cooler, seated or benched, the summary promises no speed, and
  says that the processor can't run until it has one.
- Looking changes nothing, and Use this plan is one step of Undo.
- No plan swaps a part that has a Keep tick. Ticks aren't saved, shared or undone. One lasts while the
  plans are closed, and clears when its part is replaced or removed, by any means.
- If there's no plan, the page names each model of card, drive or stick of which leaving out one would
  allow a plan, or leave no problem. That's judged on the build as it would then be, so without its
  only graphics card, a processor with graphics stays.
- Plans on show follow the ticks and the build. If another tab mends it, they give way to a line that
  says so.

## Memory

No seated stick runs faster than the full speed of any other. One that's held back this way is
flagged, and names each slower stick. No move mends that, and plans never swap memory, so mixed sticks
have no plan.

Slots A1 and A2 are on channel A, and B1 and B2 are on channel B. The channels have limits of their
own, and a stick runs at the lowest that applies.

- Whenever the page chooses a slot for a second stick, it takes one on the empty channel, if one is
  free and uncovered. That includes adding a stick, changing the board, seating one from the bench,
  and a cooler pushing one aside.
- You can still put two sticks on one channel by hand, and saved builds and links open as they were
  written. While the other channel is empty, the two take turns: each runs at half the full speed of
  the slower, whatever their models. Each is flagged and names the other, and the checkup offers a
  move to the empty channel.
- With three or four sticks, two on one channel are held to 4800 MT/s, or 5600 on a Continent Pro.
  Only a stick that could go faster is flagged.
- A slower stick on the same channel is named once: for the channel's limit if that's lower than its
  own speed, and otherwise for being slower.
- If a new stick has to share a channel, and either loses as much speed, it joins the slower stick.

## The processor's lanes

On a Continent Pro, PCIe 1, PCIe 3 and M.2 B share the processor's stated lanes. On every board, M.2 A
has four of its own besides, so an Ember 6G says that it can only give M.2 A Gen 4 ×4. The board's own
shares keep those three within sixteen lanes, and an Ember, which has eight, splits them further.

- If PCIe 1 and one of the others are filled, each has four lanes. If all three are, PCIe 1 has four,
  and the others two each. If PCIe 1 is empty, or is the only one filled, there's no split. Any part
  fills a socket, however few lanes it needs.
- A part that needs more lanes than the split leaves it is flagged, and names the Ember and each
  other part in those sockets, once each. One that only loses a generation names only the Ember.
- A part in a split is only offered a move that leaves the whole build faster. Of two that are equally
  good, it's offered the one to an empty socket.
- On the lane map, an empty socket shows the lanes that it would get if it were filled. With an Ember,
  each of the three tells what filling it takes from the other two as they now stand, so it doesn't
  mention a cut that another part has already made.

## The rules that it keeps

These are proved for every build, including one that's read from storage or a link. A *flag* is the
page's warning that a part is slowed or switched off, and its *culprit* is the part responsible.

- **No socket or power plug is given to two parts,** or to a part and the board. Bays, ports and fan
  headers count as sockets. (rules/machine.stet)
- **Nothing is seated in a covered socket, or plugged into one.** A socket is covered if any of it
  is under a part's outline. The processor's socket, the cooler's mount and the power plugs never
  count as covered. (rules/machine.stet, rules/chassis.stet)
- **A seated part has a socket for each of its cables.** A part that fits may have any free
  sockets, unless it would cover one that's in use. That the page finds those sockets is only tested.
  (rules/machine.stet)
- **A part that would run slower or be switched off is flagged, along with the part responsible.**
  That covers six causes: a shared socket, a socket that the board wires for less, a processor with
  too few or too old lanes, a weak cooler, memory sticks that take turns, and a slower stick. No part
  is flagged or blamed without cause. (rules/flags.stet, reports/findings.stet)
- **With a processor seated on a Continent Pro, the parts in PCIe 1, PCIe 3 and M.2 B never use more
  lanes between them than it has.** If an Ember's split leaves one of them short of lanes, it's
  flagged, and names the Ember and each other part in those sockets. (rules/flags.stet,
  rules/split.stet)
- **Two sticks on one channel, with the other channel empty, are each flagged along with the
  other,** and neither runs at more than half the full speed of the slower. (rules/flags.stet)
- **No seated stick runs faster than the full speed of another,** and it's flagged along with each
  one that's slower. (rules/flags.stet)
- **A processor loses 10 MHz for each watt that its cooler falls short,** keeps its cores, and is
  slowed by nothing else. Heat never stops it, and a stronger cooler never makes it slower.
  It only reads as running at full speed under a seated cooler that takes away all of its heat.
  That's proved of its details and the checkup, and only tested of the forecasts and the plans'
  summary. (rules/flags.stet, reports/findings.stet)
- **The supply is overloaded just when the draw is more than its rating.** The draw is 40 W for the
  board and the case's fans, plus the watts of every seated part. (rules/flags.stet)
- **While the supply is overloaded, every seated part's details say that it would switch off under
  load, and name the supply.** They aren't green. If the part would run with enough power, they
  still give its speed. (reports/findings.stet)
- **The checkup has every problem, and no false one:** each flag with its culprit's name, an
  overload with the supply's name and both figures, each part on the bench, and whether anything is
  missing. (reports/notices.stet)
- **"Ready to build" comes just when it's true,** and then comes alone. That takes a processor, a
  cooler, memory, a drive and graphics, with an empty bench, no overload and no flag. Then no socket,
  share, processor, cooler or slower stick in the build holds a part back. (reports/notices.stet)
- **A move that's offered for a flag never switches off a running graphics card,** nor any other
  running part unless it switches on a graphics card that was off. It never brings on an overload.
  That a move is offered at all, and that its button makes that move, are only tested.
  (reports/fixes.stet)
- **The list has every part,** and gives a seated one's socket, the socket or plug for each of its
  cables, its price, and each of its flags with the culprit's name, even on a shared line. A benched
  one is there with no price. The supply's line warns just when it's overloaded. Every warning is
  also in the text that's copied or downloaded. The total is the price of the case, the board, the
  supply, and each seated part with its SATA cable. (reports/shopping.stet)
- **Parts of different models never share a line, and a shared line's price is its count times the
  price of one.** It counts just the seated parts of its model, or else the seated drives' SATA
  cables. (reports/shopping.stet)
- **A plan makes only the swaps that are allowed, and costs the total that it gives.** It leaves an
  empty bench and no overload, adds nothing, and keeps every stick, card, drive and ticked part.
  (rules/kits.stet, reports/plans.stet)
- **No allowed plan has fewer swaps than "Fewest swaps", or costs less than "Lowest price",** however
  its parts are arranged. "No plan" comes only when there's none. A card, drive or stick is then named
  just if leaving out one of that model would allow a plan. (rules/matching.stet, rules/arranging.stet,
  reports/plans.stet)

This is where the proofs stop:

- **They take the catalog as given.** The tests in catalog/ hold a second copy of every board's
  sockets, wiring and shares, every part's watts, speed and cables, and every supply's watts and
  plugs. That catches a slip in a later change, though not a figure that was always wrong.
- **They cover what's worked out, and not how it's shown.** Most wording is only tested, including
  how a price is written, and which plan goes under which heading. Tests read back the checkup, the
  list, the power gauge and the labels' warning of an overload for 50 varied builds. Each share of
  data lanes, and each kind of part's details in an overload, is also tried on the page, against
  wording that's written by hand.
- **The plans' proofs start from the parts that the planner is given.** That it's given every part,
  including those on the bench, is only tested. So is that Make it work is offered for every flag,
  overload and benched part.
- **That a plan has no flag is checked on every call.** Its parts are seated through the rules, and
  it would panic if one were refused or flagged. That it doesn't is tested, against a slow model that
  tries every swap and every arrangement.
- **They don't rule out a panic,** which is the page stopping a step with an error. Only adding up
  the watts and working out a hot processor's speed are proved never to panic. That a case is large
  enough for its board is checked as the page runs, as is any sum or index that isn't proved safe.

These are only tested:

- Each part's outline, whether it fits the case, that no two parts collide, and that a socket which
  is clear of every outline isn't called covered.
- That the page never chooses to put two sticks on one channel while the empty channel has a free,
  uncovered slot, and that the checkup offers the move that mends it. So are a stick's exact speed,
  and that it names each other stick only once. The tests try every way to fill each board's memory
  slots.
- That a part in a split names each culprit only once. The tests try every way to fill those three
  sockets, under each processor and none.
- Choosing other sockets and suggesting moves, and that no change loses a part. These look one move
  ahead, and only suggest moving a part or its culprit, so they can miss a better arrangement.
  Make it work doesn't use them.
- That a suggested move helps the flagged part, that the bench is no reason for it, and that a new
  case or supply keeps parts in place, whatever is on the bench.
- Why a part is on the bench, that the page leaves none there that has room, and which parts an
  unfinished build is asked for.
- That a plan moves no part or cable needlessly, that one that's best both ways is shown once, and
  that a model is named if leaving it out leaves no problem. So are the words for a plan's swaps,
  prices, draw and moves, the Keep ticks, and that Use this plan saves that plan's build.
- The list's order and its sorting, the order of the sockets on a shared line, its lines for the case
  and the board, the SATA cables' runs, and that it has each part only once. So is all of the copied
  text but its warnings. A slow model writes out the seated parts' and the SATA cables' lines.
- The forecasts, the lane map, the cables' routes, saving, links and Undo, and the message that a saved
  build couldn't be read. A test's browser has no port and always copies, so a port in Share's link, and
  the message for a browser that won't copy, were only tried by hand.
- All that the page draws, how names and speeds are written, and the words for what a culprit did.

## Where the brief is silent

- Processors, memory and power supplies are in the catalog too, so that the list makes a whole
  computer. Any processor and any memory suit any board.
- A part with no room or no plug waits on a bench, with the reason, and is seated once there's room.
  It's on the list, but isn't in the total. A build holds 30 parts, counting the bench. If a link
  leaves a part there that has room, the checkup and the list say so.
- A new part moves others only if it can't be seated otherwise, and never onto the bench. A move by
  hand, or a new case, board or supply, may put parts there, and says so first.
- A new case or supply leaves each part the sockets that it can keep, even where it's slowed. While
  the board stays the same, it moves no part or cable for a benched one, which takes free room if
  there is any, and otherwise waits.
- A move is only offered for a flag if it leaves that part running, and either faster, or as fast
  with fewer flags. Such moves are compared by what they do to the parts that were already seated, so
  seating one from the bench is no reason to offer or prefer one.
- A flag's move never switches off a running part, except that one which switches on a graphics card
  may switch off parts that aren't graphics cards, and gives that as its catch. An overload switches off
  everything, so no move is offered for a flag if a part that it lets off the bench would cause one.
  None of that limits the moves that a benched part's own notice offers.
- A board that's too large for the case brings a larger case, and a smaller case a smaller board.
- An overload has one notice in the checkup, and one warning on the supply's line of the list. Each
  seated part tells of it in its details and its label for a screen reader, and then says how it would
  do with enough power. The drawing, the lane map and the forecasts give speeds as with enough power.
- A processor with no cooler has no flag, since no part is to blame. It says that it can't run, and
  the build is unfinished.
- A part that's switched off still fills its socket, and its watts still count.
- An M.2 socket under a card counts as covered, though on many real boards a flat drive fits there.
- A card's or a drive's speed is that of its link. Half the lanes is shown as 50%, though a real
  card seldom loses that much.
- Tabs share one build, and a change in one clears the others' Undo. A link asks before it replaces
  a saved build. So do the examples and Start empty, unless the build is one of those, unchanged.
- If a saved build can't be read, the first example is shown, and the line above the drawing says so
  until the next change. A link that opens its own build shows no such message.

## Limits

- A new case may slow a graphics card by giving it another slot, even where moving a drive instead
  would cost nothing.
- A drive that's moved off the bench into another's bay may get a port that's switched off, though the
  drive that it puts out has just freed a live one.
- A link that's cut short between two parts opens as a smaller build, with no warning.
- The checkup offers no move that would speed a part up but leave it flagged by the same culprit,
  except for two sticks that take turns.
- A click doesn't move a card to a slot that only that card covers, though its details offer the move.
- An offered move to a taken socket doesn't say beforehand that the part in it moves too.

## The code

It's in site/src. catalog/ has the invented parts, rules/ seats them, and reports/ turns a build
into the checkup's notices, forecasts and the list. None of those has a var or a view. workshop.stet
holds the state, and drawing/ and panels/ show it.

Make it work goes through the allowed swaps from best to worst, until the parts can be arranged.
rules/arranging.stet has its own account of each cause of a flag, so a new cause has to be added there
too. Plans are only worked out while their dialog is open. The slowest build found, timed by hand in
Chromium, takes under 0.7 s, and 1.2 s with the processor slowed fourfold. One of 30 parts takes 0.2 s.

The page uses Stet's look, icons, tabs, menus, dialog, toasts, tooltips, shortcuts, undo and data
table. It leaves out extra/zoomable, whose drag to pan would compete with dragging a part, so on a
phone use the browser's own pinch. The lane map is a diagram with nothing to sort, so it isn't a
data table, and nor are a plan's few prices, which read as a receipt.
