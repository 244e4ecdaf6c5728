# Reviews

## 2027-01-08, of eeac9d2

Two bugs, both seen in the built page in Chromium. A build below is written as a code: to open it,
put `?build=` and the code after the page's address.

### Bugs, worst first

**1. Share copies a link that doesn't say which site it's on, so it can't be opened.**

- Input: serve the page with `stet run`. Open the example "A sensible first build", press Share, and
  paste into another tab. Any build does it.
- Right answer: a whole address, with its scheme and host, that opens this build. README.md says that
  "Share copies a link to it".
- What it did: it said "A link to this build has been copied.", and the clipboard held just this:

      /?build=cottage.harbor.dynamo_blaze.1.cpu_breeze.1.mount.fan1_ledger.1.a2_ledger.2.b2_marlin.1.slot1.eight1_gazelle.1.m2a_pigeon.1.slot4

  Told to go there, Chromium answers "Cannot navigate to invalid URL". It opens once the site's
  address is typed in front. If the browser won't copy, the message shows the same partial link.
- Why it matters: besides sharing, it's how the page tells people to keep a build. "Replace your
  build?" says "To keep it, Share it first." The test of sharing passes all the same.

**2. A plan promises full speed to a processor that has no cooler, and can't run.**

- Input: open `townhouse.mainland.spark_furnace.1.cpu_ledger.1.a2_ledger.2.b2_marlin.1.slot1.eight1_hare.1.m2a`,
  and press Make it work. That's a Furnace 16 with no cooler yet, on an overloaded Spark 450.
- Right answer: the same plans, but no promise that the Furnace runs at full speed. README.md's rule is
  that a processor only reads as running at full speed under a cooler that takes away all of its heat.
- What it did: it said "Here are two plans. Each seats every part, at its full speed and with enough
  power." The dialog doesn't mention a cooler. After Use this plan, the Furnace's details say "It can't
  run until it has a cooler." The harm is small, since the checkup does ask for one.

### For the owner to decide

These fall in gaps that README.md names. In the first two, the page flags the part and offers a move
that mends it.

- **Should a new case slow a graphics card, when moving a drive would cost nothing?** Open
  `lighthouse.mainland.turbine_granary.1.bay4.sata1.power1_orca.1.slot1.eight1.eight2.eight3`, and
  choose the Townhouse. The Orca goes to PCIe 3, at a quarter of its speed. If the Orca was seated
  before the Granary, in the same sockets, it stays and the Granary goes to Bay 3.
- **Should a drive from the bench get a dead port, when it has just freed a live one?** Open
  `cottage.islet.turbine_hare.1.m2a_hare.2.m2b_granary.1.bay2.sata1.power1_granary.2`, and move
  Granary #2 to Bay 2. It's switched off on SATA 2, while SATA 1 is now free.
- **Should a link that's cut short be noticed?** Cut "A sensible first build" just before `_pigeon`,
  and it opens as "Ready to build" for $1,291, with no Wi-Fi card and no warning.

### What was tried, and held

- 4,620 random steps on the page: adding, moving, removing, offered moves, Undo, Redo, ticks, and 92
  plans used. After each, a separate model checked the total, each model's line and its price, which
  parts are flagged, and that no socket is given twice. At every sixth, the page matched a fresh load.
- 112,500 random steps through the rules, looking for a benched part that has room or no reason, a
  needless move in a new case, two sticks put on one channel, and a false "which is faster".
- Make it work on 540 crowded builds. The slowest took 0.25 s.
- Printing to PDF, for the first example and for 30 parts. Sorting with parts on the bench, and Copy.
- Two tabs taking turns, Back after opening a link, full storage, a spoiled saved build, and ten
  broken links. Keys while a dialog is open, dragging in four sizes of window, and touch on a phone.
