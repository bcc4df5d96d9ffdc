# Reviews

## January 9, 2027, at b6d40d6

Each case was seen in the built page in Chromium, and starts from the sample on March 1, 2027.

### Bugs, worst first

**1. A damaged blade is imported as a sound one if the `hold` heading ends in a no-break space.**

- Input: Import CSV on the Blades screen. `<NBSP>` stands for U+00A0, which comes with text that's pasted from a web page or an e-mail, and can't be seen in a spreadsheet.

      serial,model,mass_kg,moment_kgm,hold<NBSP>
      K-130,Kestrel 81,21410,514800,damaged

- Right answer: K-130 is a damaged spare, or else the file is refused. README.md says that a new blade comes in with its holds, and that a damaged one is never offered to a set. K-130 does come in damaged if the heading ends in a plain space, or if the no-break space is in the cell.
- What it did: it said "1 added", with no warning, and K-130 had no hold. GM-03's least disruptive option became "takes K-130, 1 swap, Rescues GM-03". Once that was applied, GM-03 was approved and "On time" with the damaged blade in it.
- A zero-width space before `hold` loses the hold too. With `stage<NBSP>`, a new blade that's listed as Installed is added as a spare, where README.md says that the file is refused.

**2. A figure that's too large is refused for a reason that isn't true.** This one is slight.

- Input: the row `K-119,Kestrel 81,21600000,518650`, whose mass is in grams.
- Right answer: a refusal which says that the mass is over the limit of 1,000,000 kg. The ticket asks for the line and the reason.
- What it did: "Line 2: mass_kg has to be a whole number above 0, in plain digits." It already is one.

### For the owner to decide

- **Should an import name the columns that it ignores?** With the heading `holds` in bug 1's file, K-130 also comes in sound, and the notice says only "1 added".
- **Should a backup with one serial under two spellings get a warning?** README.md says that it opens. I added a spare `k-113` to a backup that has K-113, and restored it. The first option gave `k-113` to GM-03 while K-113 stayed in HR-02, so one blade was promised to two turbines.
- **Should more spellings count as one serial?** `K - 119` is imported as a new spare beside K-119. So is K-119 followed by a control character, such as a scanner's U+001D, which shows as a box, or by U+2800, which doesn't show. Turbines have no standard form, so `gm-01` is imported beside GM-01.
- **Should an import name an unapproved set that it puts out of balance?** `P-207,Osprey 68,14900,295200` takes SF-03 from "On time" to "Out of balance", and the notice says only "1 updated". Removing a blade names such a set, approved or not.
- **Should one installed blade refuse a whole file of new weights?** A row that makes K-104 heavier by 1 kg does, as README.md says. Each such row then has to be taken out by hand, and the notice names one at a time.
- **Should a move be called off when the lanes change under it?** Lift K-119 by the keys, and move it to the spares' Port. If Ctrl+Z or another tab then adds a turbine that's due last, the lifted blade is shown in that turbine's lane, and dropping it gives it to that set with no question.
- **Should a drop outside the cells do nothing?** K-113, let go over HR-02's name, goes from the yard back to the port, with no notice.

### What else was tried, with no bug found

- **Files:** other separators, blank and repeated columns, line breaks in cells, the same file twice, dates in the years 0 and 9999, and 30 odd serials through an export and an import.
- **The page:** double clicks, moves by the mouse and by the keys, Undo in a field and during a question, two tabs, a change that a tab wasn't told of, full storage, large unreadable boards, far time zones and a page left open for days.
- **The search:** 8,000 small drawn boards with recalled blades, three sites and past dates, against the tests' model of every chain. On 27 farms where the search was cut short, 50 times the effort didn't change how many sets the first option left short, or how many swaps it took.
- **The dialog:** 72 options were applied on farms of 30 turbines. The moves, warnings and dates that were shown agreed with the saved board, by separate arithmetic.
- **The match** filled every set on 48 shipments of 10 to 100 sets, each made from sets at the very edge of both tolerances.
- **Size:** farms of 300 turbines opened in under 2 seconds. The slowest match took about 4 seconds to show, with 12 spares and 300 sets that each had one blade.
