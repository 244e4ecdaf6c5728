# Cutaway

Cutaway is a computer parts picker for first-time builders, who often learn too late that filling one
socket switches off another. You choose invented parts, and the page seats each one in a cutaway case.
It shows the room, power and data lanes that each takes from the others, and writes a shopping list
that says where every part and cable goes.

When a part would be slowed or switched off, the page warns you. That warning is a *flag*, and the
part that's responsible is its *culprit*. The *checkup*, beside the drawing, lists every problem. A
part with no room or no plug waits on the *bench*.

## Running it

It's a web page with no server, written in Stet. Stet's pages are experimental, and this one has only
been tried in Chromium. Run these from the project's top folder.

    stet run --watch    # This serves the page and prints its address. It needs Node 22.15 or later.
    stet prove          # This proves the claims.
    stet test           # This runs the tests. Those of the page need Chromium.

## An example

1. **Open a build.** Go to the address that was printed, press Examples, and choose "The vanishing
   hard drive". It's also what a first visit shows.
2. **Read its flag.** The checkup says "Granary 12 TB is switched off", and names the culprit:
   "Gazelle 2 TB is in M.2 B, which switches off SATA 1."
3. **Mend it.** Press "Move Granary 12 TB to SATA 4". The checkup now says "Ready to build".
4. **Take the list.** Press List, and then Copy, Download or Print. The total is $2,584, and the
   copied text has this entry:

       Granary 12 TB (3.5-inch hard drive): $209
         Where: Bay 3
         Data from SATA 4
         Power from Drive plug 1

Most of the other examples hide a mistake too. To make your own build, press Start empty and choose
parts from the shelves. Each part's *forecast* says beforehand where it would go, and what it would
cover, slow or switch off. If single moves can't mend a build, press Make it work for priced plans.

Click a part to see its *details*. To move it, drag it, or click it and then a socket, which also works
by touch. Drag a drive onto a SATA port to move its cable. With the keyboard, Tab to a part and press
Enter. Delete removes it, Escape puts it down, and Ctrl+Z undoes.

## What is proved, and what is only tested

Each rule below that begins with **Proved** holds for every build, including one that's read from
storage or a link. Those rules cover the sockets, the flags and their culprits, the power, the checkup,
the safety of an offered move, the plans, and the list's contents and total. This is where they stop:

- The proofs take the catalog as given. The tests in catalog/ hold a second copy of every board's
  sockets, wiring and shares, every part's watts, speed and cables, and every supply's watts and plugs.
  That catches a slip in a later change, though not a figure that was always wrong.
- They cover what's worked out, and not how it's shown. All that the page draws is only tested, and so
  is most wording, such as how names, speeds and prices are written, and what a culprit is said to do.
- They don't rule out a panic, which is the page stopping a step with an error. Only adding up the
  watts and working out a hot processor's speed are proved never to panic. That a case is large enough
  for its board is checked as the page runs, as is any sum or index that isn't proved safe.

**Every rule without that mark is only tested.** So are the forecasts, the lane map, the cables' routes,
saving, links and Undo. The tests include these:

- They try every way to fill each board's memory slots, and the three sockets of a split under each
  processor and none.
- They compare the plans with a slow model that tries every swap and every arrangement, and the list
  with one that writes out the lines for the seated parts and their SATA cables.
- They read back the checkup, the list, the power gauge and the parts' labels for 50 varied builds.
  They also try each share of data lanes, and each kind of part's details in an overload, against
  wording that's written by hand.

A test's browser has no port and always copies. So a port in Share's link, and the message for a
browser that won't copy, were only tried by hand.

## The rules

### Seating

- Processors, memory and power supplies are in the catalog too, so that the list makes a whole
  computer. Any processor and any memory suit any board.
- **Proved:** No socket or power plug is given to two parts, or to a part and the board. Bays, ports
  and fan headers count as sockets.
- **Proved:** Nothing is seated in a covered socket, or plugged into one. A socket is covered if any
  of it is under a part's outline. The processor's socket, the cooler's mount and the power plugs never
  count as covered.
- A socket that's clear of every outline isn't covered. An M.2 socket under a card is, though on many
  real boards a flat drive fits there.
- **Proved:** A seated part has a socket for each of its cables. A part that fits may have any free
  sockets, unless it would cover one that's in use. Finding those sockets is only tested.
- A part has to fit the case, no two parts collide, and no change loses a part.
- A part on the bench is given the reason, and is seated once there's room. If a link leaves a part
  there that has room, the checkup and the list say so. A build holds 30 parts, counting the bench.
- A new part moves others only if it can't be seated otherwise, and never onto the bench. A move by
  hand, or a new case, board or supply, may put parts there, and says so first.
- A new case or supply leaves each part the sockets that it can keep, even where it's slowed. While
  the board stays the same, it moves no part or cable for a benched one, which takes free room if there
  is any, and otherwise waits.
- A board that's too large for the case brings a larger case, and a smaller case brings a smaller board.

### Flags and the checkup

- **Proved:** A part that would run slower or be switched off is flagged, along with its culprit. That
  covers six causes: a shared socket, a socket that the board wires for less, a processor with too few
  or too old lanes, a weak cooler, sticks that take turns, and a slower stick. No part is flagged or
  blamed without cause.
- A part runs at the lowest limit that applies, and names each culprit once, for its tightest limit.
- A part that's switched off still fills its socket.
- **Proved:** The checkup has every problem, and no false one. It gives each flag with its culprit's
  name and each part on the bench, and says whether anything is missing. Which parts it asks for is only
  tested.
- **Proved:** "Ready to build" comes just when it's true, and then comes alone. That takes a processor,
  a cooler, memory, a drive and graphics, with an empty bench, no overload and no flag. Then no socket,
  share, processor, cooler or slower stick in the build holds a part back.

### Data lanes

A card's or a drive's speed is that of its link. Half the lanes is shown as 50%, though a real card
seldom loses that much. The lane map, below the drawing, shows each socket's lanes. For an empty socket,
it shows those that it would get if it were filled.

On a Continent Pro, PCIe 1, PCIe 3 and M.2 B share the processor's stated lanes. The board's own shares
keep those three within sixteen lanes. An Ember 6G has only eight, so it makes a *split* of them.

- If PCIe 1 and one of the others are filled, each has four lanes. If all three are, PCIe 1 has four,
  and the others have two each. If PCIe 1 is empty, or is the only one filled, there's no split. Any
  part fills a socket, however few lanes it needs.
- **Proved:** With a processor seated on a Continent Pro, the parts in those three sockets never use
  more lanes between them than it has.
- **Proved:** A part that needs more lanes than a split leaves it is flagged, and names the Ember and
  each other part in those sockets.
- A part that only loses a generation in a split names only the Ember.
- With an Ember, the map tells what filling each of the three takes from the other two as they now
  stand. So it doesn't mention a cut that another part has already made.
- On every board, M.2 A has four lanes of its own, apart from the stated ones. So an Ember says that it
  can only give M.2 A Gen 4 ×4.

### Memory

Slots A1 and A2 are on channel A, and B1 and B2 are on channel B.

- **Proved:** No seated stick runs faster than the full speed of another, and it's flagged along with
  each one that's slower. No move or plan mends that.
- **Proved:** Two sticks on one channel *take turns* while the other channel is empty. Each is flagged
  along with the other, and neither runs at more than half the full speed of the slower, whatever their
  models. That they run at exactly half is only tested.
- With three or four sticks, two on one channel are held to 4800 MT/s, or 5600 on a Continent Pro. Only
  a stick that could go faster is flagged. If its partner's own speed is just that figure, the partner
  is named for being slower, and not for the channel.
- Whenever the page chooses a slot for a second stick, it takes one on the empty channel, if one is
  free and uncovered. That includes adding a stick, changing the board, seating one from the bench, and
  a cooler pushing one aside. You can still put two on one channel by hand.
- If a new stick has to share a channel, and either choice loses as much speed, it joins the slower
  stick.

### Heat

- **Proved:** A processor loses 10 MHz for each watt that its cooler falls short, keeps its cores, and
  is slowed by nothing else. Heat never stops it, and a stronger cooler never makes it slower.
- **Proved:** Its details and the checkup only give it full speed under a seated cooler that takes away
  all of its heat. The same is only tested of the forecasts and the plans' summary.
- A processor with no cooler has no flag, since no part is to blame. It says that it can't run, and the
  build is unfinished. If there's no cooler on the bench either, the plans' summary says that it can't
  run until it has one, and promises no speed.

### Power

An *overload* switches off the whole computer, so it isn't a flag on any one part.

- **Proved:** The supply is overloaded just when the draw is more than its rating. The draw is 40 W for
  the board and the case's fans, plus the watts of every seated part, even one that's switched off.
- **Proved:** Just when it's overloaded, the checkup has a notice with the supply's name and both
  figures, and the supply's line on the list has a warning. Every seated part's details then say that it
  would switch off under load, name the supply, and aren't green. If the part would run with enough
  power, they still give its speed.
- There's only the one notice and the one warning. Each part's details go on to say how it would do with
  enough power, and its label for a screen reader says the same as they do.
- The drawing, the lane map and the forecasts give speeds as they would be with enough power.

### Offered moves

The checkup offers a flagged part one move, of the part or of a culprit, if it finds one that helps.

- The move has to leave that part running, and either faster, or as fast with fewer flags.
- Moves are compared by what they do to the parts that were already seated, so seating one from the
  bench is no reason to offer or prefer one.
- **Proved:** The move never switches off a running graphics card, nor any other running part unless it
  switches on a graphics card that was off. It never brings on an overload, even through a part that it
  lets off the bench. That a move is offered at all, and that its button makes that move, are only
  tested.
- If the move switches off another part, the checkup gives that as its catch.
- Two sticks that take turns are each offered a move to the empty channel.
- A part in a split is only offered a move that leaves the whole build faster. Of two that are equally
  good, it's offered the one to an empty socket.
- None of these rules limits the moves that a benched part's own notice offers.

### Make it work

While a build has a flag, an overload or a part on the bench, the checkup offers Make it work. It shows
*plans*, which may move any part or cable.

- **Proved:** A plan may swap the case, board, supply, cooler and processor, unless that part has a Keep
  tick. It never swaps memory, cards or drives, and adds and removes nothing.
- **Proved:** A processor is only swapped for one with more cores. One with graphics stays, unless the
  build has a graphics card, seated or benched. A supply that's swapped in carries the draw at 90% of
  its rating or less.
- **Proved:** A plan seats every part, leaves no overload, and costs the total that it gives.
- A plan has no flag. That's checked on every call: its parts are seated through the rules, and the
  page would panic if one were refused or flagged. That it doesn't is only tested.
- **Proved:** Of all the allowed plans, however their parts are arranged, "Fewest swaps" has the fewest,
  and then the lowest total. "Lowest price" has the lowest total, and then the fewest swaps. Which plan
  is shown under which heading is only tested.
- A plan that's best both ways is shown once. Other ties go by the catalog's order.
- Of the ways to arrange its parts, a plan takes one that moves the fewest parts, and then the fewest
  cables. On a new board or in a new case, keeping a socket of the same name counts as not moving.
- A plan's prices add up from the list's total. So a benched cooler or processor that's swapped adds its
  own price as a benched part, and its swap adds the difference.
- **Proved:** The page says that there's no plan only when there's none. It then names a model of card,
  drive or stick just if leaving out one of that model would allow a plan.
- A model is also named if leaving one out leaves no problem. Both are judged on the build as it would
  then be, so without its only graphics card, a processor with graphics stays.
- Looking changes nothing. Use this plan saves that plan's build, and is one step of Undo.
- Ticks aren't saved, shared or undone. One lasts while the plans are closed, and clears when its part
  is replaced or removed, by any means.
- Plans on show follow the ticks and the build. If another tab mends it, they give way to a line that
  says so.

These proofs start from the parts that the planner is given. That it's given every part, including
those on the bench, is only tested.

### The list

- **Proved:** The list has every part. It gives a seated one's socket, the socket or plug for each of
  its cables, its price, and each of its flags with the culprit's name, even on a shared line. A benched
  one has no price. Every warning is also in the text that's copied or downloaded.
- **Proved:** The total is the price of the case, the board, the supply, and each seated part with its
  SATA cable.
- **Proved:** Two or more seated parts of one model share a line, and parts of different models never
  do. A shared line counts just the seated parts of its model, or else the seated drives' SATA cables,
  and costs its count times the price of one.
- The list has each part only once, and has lines for the case and the board. It reads the same on the
  page, and when it's copied, downloaded or printed.
- A shared line reads like "2 × Ledger 16 GB" for "$98 ($49 each)", and stands where the first of its
  parts would. It gives their sockets in order. Their cables and warnings follow in that order, each
  beginning with its part's socket, as in "Bay 1: Data from SATA 3" and "Bay 3: It is switched off." A
  warning calls a culprit what the drawing and the checkup do, "#2" and all.
- Two or more SATA cables share a line, just after the last seated drive's, whichever models they serve.
  It gives each one's run, in the order of the bays. A lone SATA cable's line names its drive.
- A model that's seated only once has a line with no count, under the part's own name, such as
  "Octopus 8 #2".
- A part on the bench keeps a line of its own. So three Granaries with one on the bench read
  "2 × Granary 12 TB", and lower down "Granary 12 TB #3", "not counted".
- Sorting by Part ignores the count, and sorting by Price goes by the whole line's price.

### Saving and sharing

- The build is saved in your browser. Share copies a link to it, with the page's whole address. If the
  browser won't copy, a message shows that link.
- Saved builds and links open as they were written, whatever sockets the page would choose.
- Tabs share one build, and a change in one clears the others' Undo.
- A link asks before it replaces a saved build. So do the examples and Start empty, unless the build is
  one of those, unchanged.
- If a saved build can't be read, the first example is shown, and the line above the drawing says so
  until the next change. A link that opens its own build shows no such message.

## Limits

- Choosing sockets and offering moves look only one move ahead, so they can miss a better arrangement.
  Make it work doesn't use them.
- A new case may slow a graphics card by giving it another slot, even where moving a drive instead
  would cost nothing.
- A drive that's moved off the bench into another's bay may get a port that's switched off, though the
  drive that it puts out has just freed a live one.
- A link that's cut short between two parts opens as a smaller build, with no warning.
- The checkup offers no move that would speed a part up but leave it flagged by the same culprit,
  except for two sticks that take turns.
- An offered move to a taken socket doesn't say beforehand that the part in it moves too.
- A click doesn't move a card to a slot that only that card covers, though its details offer the move.

## The code

The code is in site/src. catalog/ has the invented parts, rules/ seats them, and reports/ turns a build
into the checkup's notices, the forecasts and the list. None of those has a var or a view. workshop.stet
holds the state, and drawing/ and panels/ show it.

| Subject | Its rules and claims are in |
|-|-|
| Seating | rules/machine.stet, rules/chassis.stet, rules/seating.stet and rules/build.stet |
| Flags and the checkup | rules/flags.stet, reports/findings.stet and reports/notices.stet |
| Data lanes, memory and heat | rules/flags/, rules/split.stet, and reports/lanes.stet for the map |
| Power | rules/power.stet |
| Offered moves | reports/fixes.stet |
| Make it work | rules/kits.stet, rules/arranging.stet, rules/matching.stet and reports/plans.stet |
| The list | reports/shopping.stet and reports/prices.stet |

A spec function or a slow model may look like a copy of the code that it checks. Keep each one separate,
so that one slip can't change both.

Make it work goes through the allowed swaps from best to worst, until the parts can be arranged.
rules/arranging.stet has its own account of each cause of a flag, so a new cause has to be added there
too. Plans are only worked out while their dialog is open. The slowest build found, timed by hand in
Chromium, takes under 0.7 s, and 1.2 s with the processor slowed fourfold. One of 30 parts takes 0.2 s.

The page uses Stet's look, icons, tabs, menus, dialog, toasts, tooltips, shortcuts, undo and data
table. It leaves out extra/zoomable, whose drag to pan would compete with dragging a part, so on a
phone use the browser's own pinch. The lane map is a diagram with nothing to sort, so it isn't a
data table, and nor are a plan's few prices, which read as a receipt.
