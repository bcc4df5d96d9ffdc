# Reviews

## January 9, 2027, at b6d40d6

Each case was seen in the built page in Chromium, and starts from the sample on March 1, 2027.

### Bugs, worst first

**1. A damaged blade is imported as a sound one if the `hold` heading ends in a no-break space.**

- Input: Import CSV on the Blades screen. `<NBSP>` stands for U+00A0, which comes with text that's pasted from a web page or an e-mail, and can't be seen in a spreadsheet.

      serial,model,mass_kg,moment_kgm,hold<NBSP>
      K-130,Kestrel 81,21410,514800,damaged

- Right answer: K-130 is a damaged spare, or else the file is refused. README.md says that a new blade comes in with its holds, and that a damaged one is never offered to a set. K-130 does come in damaged if the heading ends in a plain space, or if the no-break space is in the cell.
- What it did: it said "1 added", with no warning, and K-130 had no hold. GM-03's least disruptive option became "takes K-130, 1 swap, Rescues GM-03". Once that was applied, GM-03 was approved and "On time" with the damaged blade in it.
- A zero-width space before `hold` loses the hold too. With `stage<NBSP>`, a new blade that's listed as Installed is added as a spare, where README.md says that the file is refused.

**2. A figure that's too large is refused for a reason that isn't true.** This one is slight.

- Input: the row `K-119,Kestrel 81,21600000,518650`, whose mass is in grams.
- Right answer: a refusal which says that the mass is over the limit of 1,000,000 kg. The ticket asks for the line and the reason.
- What it did: "Line 2: mass_kg has to be a whole number above 0, in plain digits." It already is one.

### For the owner to decide

- **Should an import name the columns that it ignores?** With the heading `holds` in bug 1's file, K-130 also comes in sound, and the notice says only "1 added".
- **Should a backup with one serial under two spellings get a warning?** README.md says that it opens. I added a spare `k-113` to a backup that has K-113, and restored it. The first option gave `k-113` to GM-03 while K-113 stayed in HR-02, so one blade was promised to two turbines.
- **Should more spellings count as one serial?** `K - 119` is imported as a new spare beside K-119. So is K-119 followed by a control character, such as a scanner's U+001D, which shows as a box, or by U+2800, which doesn't show. Turbines have no standard form, so `gm-01` is imported beside GM-01.
- **Should an import name an unapproved set that it puts out of balance?** `P-207,Osprey 68,14900,295200` takes SF-03 from "On time" to "Out of balance", and the notice says only "1 updated". Removing a blade names such a set, approved or not.
- **Should one installed blade refuse a whole file of new weights?** A row that makes K-104 heavier by 1 kg does, as README.md says. Each such row then has to be taken out by hand, and the notice names one at a time.
- **Should a move be called off when the lanes change under it?** Lift K-119 by the keys, and move it to the spares' Port. If Ctrl+Z or another tab then adds a turbine that's due last, the lifted blade is shown in that turbine's lane, and dropping it gives it to that set with no question.
- **Should a drop outside the cells do nothing?** K-113, let go over HR-02's name, goes from the yard back to the port, with no notice.

### What else was tried, with no bug found

- **Files:** other separators, blank and repeated columns, line breaks in cells, the same file twice, dates in the years 0 and 9999, and 30 odd serials through an export and an import.
- **The page:** double clicks, moves by the mouse and by the keys, Undo in a field and during a question, two tabs, a change that a tab wasn't told of, full storage, large unreadable boards, far time zones and a page left open for days.
- **The search:** 8,000 small drawn boards with recalled blades, three sites and past dates, against the tests' model of every chain. On 27 farms where the search was cut short, 50 times the effort didn't change how many sets the first option left short, or how many swaps it took.
- **The dialog:** 72 options were applied on farms of 30 turbines. The moves, warnings and dates that were shown agreed with the saved board, by separate arithmetic.
- **The match** filled every set on 48 shipments of 10 to 100 sets, each made from sets at the very edge of both tolerances.
- **Size:** farms of 300 turbines opened in under 2 seconds. The slowest match took about 4 seconds to show, with 12 spares and 300 sets that each had one blade.

## January 9, 2027, a second look, at dd2bdec

This looked where the review above didn't, and the code hasn't changed since. Each case was seen in the built page in Chromium, and starts from the sample on March 1, 2027.

### Bugs, worst first

**1. A board that was replaced is lost after 100 more changes, though the page promised that Undo would bring it back.**

- Input: approve SF-03, so that the board is your own. Start an empty board, add a model, and add 99 blades by the form. Then press Ctrl+Z until Undo is disabled. There's one tab, and it's never reloaded.
- Right answer: the first board comes back, or else the page has told you of the limit. Its question says "Undo brings it back, but only until this page is closed or reloaded", and README.md says that Undo works "until the page is reloaded or another tab changes the board". Neither gives a number of steps.
- What it did: Undo stopped after 100 steps, on the empty board. The first board was gone for good, with no warning. With 98 blades, it comes back.
- One change in another tab loses it too. README.md says so, but the question doesn't.

**2. A name that's well under 60 letters is refused as too long, if the letters aren't Latin.** This one is slight.

- Input: add a turbine called `Ветропарк Кочубеевский, турбина 12`, which has 34 characters, by the form or by Import turbines. Or add a site called `青海省海南州共和县切吉乡风电场一期工程北区`, which has 21.
- Right answer: it's added. The field takes 60 characters, the type `Name` says "up to 60 letters", and a name of 60 W's is accepted.
- What it did: "That name is blank, or too long." The import refused the whole file.

### For the owner to decide

- **Should an option say that it gives a delayed blade to a set that already has a problem?** Add the spare `P-211,Osprey 68,14890,297700`, and hold P-206 for damage. One swap would now rescue SF-02. Then delay P-203 to June 1. SF-01's first option says only "Rescues SF-01", and its dates list SF-02 as "Damaged blade", as before. But it gives P-203 to SF-02, whose first option is then 76 days late.
- **Should rescuing a second date count in an option's favor?** Import the rows `P-203,Osprey 68,14770,295400`, `P-207,Osprey 68,14850,296800` and `P-211,Osprey 68,14830,296600`. For SF-01, one swap that "Rescues SF-01" is called the least disruptive, ahead of two that rescue SF-01 and SF-03 with no extra hauling. README.md puts "dates missed" ahead of blades moved, and doesn't say that it means only those that are newly missed.
- **Should a truck that has just left count as halfway?** README.md says that it does, so loading a blade can hide a missed date. Move HR-01's date to March 3, and it's "1 day late", since K-112 is in the yard and the haul takes 3 days. Drag K-112 to the road that same day, and HR-01 is "On time".
- **Should an import question a figure that's far from the blade's old one?** `K-119,Kestrel 81,518650,21600` has its columns swapped, and a file that's cut short may end in `K-119,Kestrel 81,21600,5186`. Each goes in, and the notice only counts 1 updated.
- **Should a delay that has run out still be blamed?** With K-113 delayed to February 20 and HR-02 due on March 2, the card says "K-113 is delayed, and the set will be 2 days late". The 3-day haul is the whole cause.

### What else was tried, with no bug found

- **Random use:** about 18,000 random clicks and entries, on all three screens and in the dialogs, gave no panic. Some 2,000 lanes along the way agreed with the saved board, and with forecasts by separate arithmetic.
- **The match,** on 172 drawn boards of 12 to 17 spares, against a separate exact solver. It was the best on 168. The other 4 filled the same sets with up to 5 more days late in all, and each said that a better match may exist. No set stayed short that the leftovers could fill.
- **Forms:** dates typed key by key, impossible dates, numbers with commas, points and wide digits, and five other browser languages.
- **Names:** 23 odd ones, such as `__proto__`, `007`, `=x` and `Spares`, as models, sites and turbines, through a move, a reload, an export, an import and a backup.
- **Files:** a backup with a byte-order mark opens, and one that's cut short or doubled is refused. So is a CSV file with ragged rows, a stray quote, UTF-16 or old Mac line ends. Two lone quotes in a column of notes are read as one cell, as CSV has it, so the second one's row is skipped.
- **The page:** a phone in both directions, moves by touch, refused and cancelled drops, the search on the Blades screen, and storage that's blocked.
- **Size:** 3,000 new blades were imported in under 2 seconds. With 1,000 turbines as well, which is far beyond a real farm, the match took 26 seconds to show.
