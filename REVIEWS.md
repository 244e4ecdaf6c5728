# Reviews

The four bugs below have been mended. The owner left the five questions as they are, and README.md
gives each as a limit.

## 2027-01-08, of eeac9d2

Two bugs, both seen in the built page in Chromium. A build below is written as a code: to open it,
put `?build=` and the code after the page's address.

### Bugs, worst first

**1. Share copies a link that doesn't say which site it's on, so it can't be opened.**

- Input: serve the page with `stet run`. Open the example "A sensible first build", press Share, and
  paste into another tab. Any build does it.
- Right answer: a whole address, with its scheme and host, that opens this build. README.md says that
  "Share copies a link to it".
- What it did: it said "A link to this build has been copied.", and the clipboard held just this:

      /?build=cottage.harbor.dynamo_blaze.1.cpu_breeze.1.mount.fan1_ledger.1.a2_ledger.2.b2_marlin.1.slot1.eight1_gazelle.1.m2a_pigeon.1.slot4

  Told to go there, Chromium answers "Cannot navigate to invalid URL". It opens once the site's
  address is typed in front. If the browser won't copy, the message shows the same partial link.
- Why it matters: besides sharing, it's how the page tells people to keep a build. "Replace your
  build?" says "To keep it, Share it first." The test of sharing passes all the same.

**2. A plan promises full speed to a processor that has no cooler, and can't run.**

- Input: open `townhouse.mainland.spark_furnace.1.cpu_ledger.1.a2_ledger.2.b2_marlin.1.slot1.eight1_hare.1.m2a`,
  and press Make it work. That's a Furnace 16 with no cooler yet, on an overloaded Spark 450.
- Right answer: the same plans, but no promise that the Furnace runs at full speed. README.md's rule is
  that a processor only reads as running at full speed under a cooler that takes away all of its heat.
- What it did: it said "Here are two plans. Each seats every part, at its full speed and with enough
  power." The dialog doesn't mention a cooler. After Use this plan, the Furnace's details say "It can't
  run until it has a cooler." The harm is small, since the checkup does ask for one.

### For the owner to decide

These fall in gaps that README.md names. In the first two, the page flags the part and offers a move
that mends it.

- **Should a new case slow a graphics card, when moving a drive would cost nothing?** Open
  `lighthouse.mainland.turbine_granary.1.bay4.sata1.power1_orca.1.slot1.eight1.eight2.eight3`, and
  choose the Townhouse. The Orca goes to PCIe 3, at a quarter of its speed. If the Orca was seated
  before the Granary, in the same sockets, it stays and the Granary goes to Bay 3.
- **Should a drive from the bench get a dead port, when it has just freed a live one?** Open
  `cottage.islet.turbine_hare.1.m2a_hare.2.m2b_granary.1.bay2.sata1.power1_granary.2`, and move
  Granary #2 to Bay 2. It's switched off on SATA 2, while SATA 1 is now free.
- **Should a link that's cut short be noticed?** Cut "A sensible first build" just before `_pigeon`,
  and it opens as "Ready to build" for $1,291, with no Wi-Fi card and no warning.

### What was tried, and held

- 4,620 random steps on the page: adding, moving, removing, offered moves, Undo, Redo, ticks, and 92
  plans used. After each, a separate model checked the total, each model's line and its price, which
  parts are flagged, and that no socket is given twice. At every sixth, the page matched a fresh load.
- 112,500 random steps through the rules, looking for a benched part that has room or no reason, a
  needless move in a new case, two sticks put on one channel, and a false "which is faster".
- Make it work on 540 crowded builds. The slowest took 0.25 s.
- Printing to PDF, for the first example and for 30 parts. Sorting with parts on the bench, and Copy.
- Two tabs taking turns, Back after opening a link, full storage, a spoiled saved build, and ten
  broken links. Keys while a dialog is open, dragging in four sizes of window, and touch on a phone.

## 2027-01-08, a second review, of d4efef7

The code is the same as above, so those two bugs stand. Here are two more, both seen in the built
page in Chromium. Each needs a part on the bench. In each the page says beforehand what will happen,
and nothing is lost.

### Bugs, worst first

**1. To mend a Wi-Fi card, the checkup advises switching off the only graphics card, even when a
harmless move would do.**

- Input: open `cottage.harbor.dynamo_blaze.1.cpu_breeze.1.mount.fan1_ledger.1.a2_marlin.1.slot1.eight1_hare.1.m2b_lark.1.slot3_pigeon.1.slot4_lark.2`.
  The Hare in M.2 B switches off the Pigeon, M.2 A is empty, and a spare sound card is on the bench.
- Right answer: "Move Hare 1 TB to M.2 A", which mends the flag and harms nothing. The page offers just
  that once the spare is removed. README.md says that the checkup offers a move "that helps", and a
  Blaze has no graphics, so without the Marlin the computer gives no picture.
- What it did: its one offer was "Move Pigeon 7 to PCIe 1", with "The catch: Marlin 70 is switched off
  by Hare 1 TB."
- From an example: open "A sensible first build", and add a Hare and then two Larks. The same move is
  offered, where before the second Lark it rightly said that there's no easy move. Take it, and the
  Marlin is off, with "There's no easy move that mends this."

**2. A new supply or case moves parts out of sockets that they could keep, and can switch one off.**

- Input: open `cottage.harbor.spark_blaze.1.cpu_breeze.1.mount.fan1_ledger.1.a2_hare.1.m2a_hare.2.m2b_minnow.1.slot1`,
  which is "Ready to build". Add an Orca, which waits on the bench. Then choose the Turbine 850.
- Right answer: the Minnow keeps PCIe 1, and the Orca waits. README.md says "A new case or supply leaves
  each part the sockets that it can keep", with no exception for the bench.
- What it did: the Orca took PCIe 1, and the Minnow went to PCIe 4, where it's switched off.
- It also happens when the benched part gains nothing from the change. In
  `townhouse.mainland.turbine_blaze.1.cpu_breeze.1.mount.fan1_ledger.1.a2_hare.1.m2a_marlin.1.slot1.eight1_courier.1.slot3_lark.1.slot4_pigeon.1.slot5_heron.1`,
  choosing the weaker Dynamo 650 moves the Pigeon to PCIe 2, and seats the Heron, slowed.
- The test of this rule leaves out the bench on purpose. So if the owner wants parts pushed aside,
  it's README.md that's wrong.

### For the owner to decide

- **Should the checkup offer a move that helps a part, but leaves it flagged by the same culprit?** In
  `cottage.harbor.dynamo_cheetah.1.m2b`, the empty M.2 A would double the Cheetah's speed. The checkup
  says "There's no easy move that mends this", and the part's details say of M.2 A only "It is slowed by
  Harbor Micro." Nothing says that it's a gain.
- **Should a card move by a click to a slot that only it covers?** In
  `lighthouse.continent.thunder_leviathan.1.slot1.sixteen`, click the Leviathan and then the outlined
  PCIe 3. Nothing happens, though its details offer that move.

### What was tried, and held

- 11,866 random steps on the page, against a separate model of every part's speed. After each, it
  checked the lane map's lanes and small print, the power gauge, the plugs left, and the drawing's tags
  and cables. For 6,058 forecasts on the shelves and 3,098 places in a part's details, it compared what
  was said beforehand with what happened. It did so too for the catches of 324 offered moves, and for the
  prices, draw and listed moves of 220 plans.
- Double clicks on Swap in, Choose, Remove and Use this plan. Undo and Redo by keys after the focused
  part has gone, and Undo with a Russian keyboard.
- A tab that comes back from the browser's Back cache, or from being frozen, after another has changed
  the build. Storage that's blocked, and storage that's cleared while the page is open.
- Download, the print styles with a dark theme, and forced colors.
- A new case or board for 30 parts, with the processor slowed fourfold. It took under 0.5 s.
