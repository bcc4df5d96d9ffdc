# Turbine Blade Set Board

A wind turbine needs three blades of one model whose balance measurements closely agree. This board is for the coordinator who has to get them to the tower. It keeps the blades in balanced sets of three, and finds the least disruptive regrouping when one is damaged or delayed.

It's a web page with no server, and it saves the board in your browser. It's written in Stet, whose pages are experimental, and it has only been tried in Chromium. To start it, run the first of these commands and open the address.

    stet run --watch    # serves it at http://127.0.0.1:8080
    stet prove          # proves the claims
    stet test           # runs the tests, some of them in Chromium
    stet release        # writes the site to site/dist

## Rescue an installation date

Your first visit shows a sample project. Its dates count from the day that you open it, and those below are for March 1, 2027.

1. Find the card that says "GM-03 is due Mar 6. K-109 is damaged." and press **Review**.
2. The dialog offers three options. The first is already chosen, and reads "3 swaps, no extra hauling" and "Rescues GM-03". It sets the damaged blade aside, and passes three others along:

   | Blade | Move |
   |-|-|
   | K-109 | GM-03 → Spares |
   | K-113 | HR-02 → GM-03 |
   | K-116 | HR-03 → HR-02 |
   | K-119 | Spares → HR-03 |

3. Press **Apply and approve**. The notice says "Regrouped. GM-03 keeps Mar 6." All three sets are now approved and on time.

From day to day, drag each blade through port, storage yard, on the road, at the tower and installed, or to another turbine. Its handle works by the keys too. Click a blade to hold it for damage or delay, move it or correct its measurements. If a hold puts a date at risk, the options open by themselves.

**Blades** lists every blade, and **Models and sites** has the tolerances and the roads. The folder button downloads or restores a backup, or starts an empty board. Ctrl+Z undoes a change.

## Import blades and turbines

Save this as a .csv file, and choose it with **Import CSV** on the Blades screen. On the sample, the notice says "Imported blades: 2 added, 1 updated and 0 unchanged."

```csv
serial,model,mass_kg,moment_kgm,hold
P-211,Osprey 68,14920,298300,
P-212,Osprey 68,14945,298900,delayed to 2027-03-12
K-120,Kestrel 81,21430,517050,
```

Choose this one with **Import turbines** on the Board screen. The notice says "Imported 1 turbine."

```csv
name,model,site,install_on
SF-04,Osprey 68,Saltcote Fen,2027-04-02
```

**Match spares** appears whenever a set is short, and proposes spares for all the short sets together. Press it now, and it offers SF-04 the blades P-210, P-211 and P-212.

## The rules

**A numbered rule is proved** for every board and every change to one, within the bounds under [What's proved and what's tested](#whats-proved-and-whats-tested). **The other rules are only tested.**

### Blades and sets

A blade's balance is its mass, from 1 to 1,000,000 kg, and its static moment, from 1 to 100,000,000 kg·m, both in whole numbers. Each model has a tolerance for each. A set is *complete* if it has three blades of one model, and no two of them differ by more than the tolerance, in mass or in moment. A gap of exactly the tolerance is allowed.

1. An approved set is complete. So a new measurement or tolerance that breaks a set withdraws its approval.
2. No blade is in two sets, or twice in one. A blade can't be added if its serial is already on the board.
3. An installed blade is in a set, at that turbine's site, and isn't on hold. It stays installed, on the same turbine and with the same measurements.
4. A blade is installed only from an approved set, on that set's turbine, and not while it's on hold.
5. Adding or releasing a hold for damage never changes a blade's delay, and the other way round.
6. A drag puts the blade in the set and at the stage that were asked for, and moves no other blade. A blade that isn't installed can always go to any stage before Installed, in its own set or in one of its model that has room.
7. No set is broken in silence. A drag or an option names every complete set that it would leave incomplete. A drag needs a yes for each set that it breaks, and for a blade that it installs.
8. A drag, an option, a match or an import of blades is refused if the board has changed since it was worked out.

- A blade that's let go outside the cells stays where it was, though a screen reader may still say that it was dropped.
- A held blade stays in its set, which keeps its approval, until it's swapped out. A delayed blade can travel from the date that you give. One that's both damaged and delayed shows both holds, and is treated as any damaged blade is.
- A damaged blade doesn't stop the other two from being installed. The question before installing names it, and says that its replacement will have to match what's installed.
- Removing a blade or a turbine needs no question. The notice names any complete set that a removed blade leaves incomplete, approved or not. To change a name, a serial or the model of a blade or a turbine, remove the record and add it again.
- A name or a serial may have 60 characters, in any alphabet, and a letter with its accents or other marks counts as one. The refusal of a name or a figure gives the limit.
- Serials are kept and counted in a standard form, so that one blade can't be entered twice. That's in capitals, where ß becomes SS, with plain dashes, single spaces and no hidden characters, though a control character or a blank Braille cell is kept. K-101 and K101 are different blades, and so are serials with look-alike letters from different alphabets.

### Forecasts and hauling

9. A set is never called on time if it's incomplete, has a damaged blade, or has a blade that's forecast to arrive after its date. A turbine is called installed only if all three of its blades are.
10. A blade at the port or in the yard is forecast to take the whole of any delay and of the road ahead. The port is 2 days from the yard. Such a blade adds no hauling when it changes sets.
11. Every road runs through the yard. A blade that goes from a tower to the road is on that site's road, even if it changes sets in the same move. A blade at the wrong site, or on its road, is forecast to take longer to reach its own tower than it would from the yard.

- A blade on the road counts as halfway as soon as it's loaded, which can hide a missed date. A set that's 1 day late with a blade in the yard may be called on time once that blade is on the road. Trucks and cranes aren't scheduled.
- Extra hauling is the way out and back for a blade that's no longer wanted where it was sent, or 2 km between towers of one site.
- A blade that's at the wrong site, or on its road, is marked "Recall from …". On that road it counts as halfway back to the yard, with the whole haul to its own site still ahead. The mark goes once the blade is moved to the port, the yard, its own tower or Installed, or is given to a set at the site that it's marked with.

### Options for mending a set

An *option* is a chain of swaps or a trade of whole sets, shown with its extra hauling and the dates that it rescues. Options are offered for a set that's damaged, late, empty, short or out of balance.

12. Applying an option makes each swap that it lists, and changes nothing else but approvals, so it moves no truck. Sets that are still complete keep their approval. The set that it's for is approved if it's complete, and no other set gains an approval.
13. No option moves an installed blade, or gives a set a damaged one.
14. An option counts a date as rescued only if it was at risk, and is on time or installed afterward.
15. No set is delayed in silence. An option counts a set as delayed exactly if the last of its undamaged blades would then be forecast to arrive after its date, and later than before. That's so even if the set is damaged, out of balance or short, before or afterward.

- **A card,** and "Best option" on the board, name each other set that the option delays, and that set's row under Installation dates gives the days late. Cards that would read alike name the moves that tell them apart. An option that leaves a set incomplete needs a tick.
- **A chain** has at most four swaps, each of which puts a blade in a set. A blade that joins a set matches all that the set ends with, and may be a delayed one. No other set ends with more blades than it had. One that ends with as many may send its own to the spares, and two may trade with each other. One that's left short may get some back, but sends none to the spares, and is never a partly built rotor.
- **A trade** may take five or six swaps. The set takes all three blades of one other set, which must be complete. It gives that set all of its own undamaged blades, which must agree with each other, and its damaged ones go to the spares. Neither set may have an installed blade, and the other may have no damaged one. Every trade is tried, however large the board.
- **If there are too many chains to try,** the shorter ones come first, and the dialog says how far it got. No chain of that length or less beats the first option, but a longer one may. Plain chains, in which each other set only replaces what it gives or is left short, have an allowance of their own, so the rest never crowd them out. The options can therefore be longer than the length that was searched in full. If some option refills every set, those that leave one short get less effort, so the best of them may be missed.
- **Each set's options are worked out by themselves,** so one may use a spare that another set needs, and doesn't say so.

**The order of options** is the same for chains and trades. The least disruptive has the fewest sets left short, then dates missed, days late, blades moved that have left the yard, extra kilometers, blades moved in all and blades left missing from sets. So three swaps in the yard beat two that turn a truck round. A tie after that goes to the option that disturbs the sets needed last, and then to the one whose short sets are needed last.

Apart from the set being mended, only dates that are newly missed count, so an option ranks no higher for rescuing a second set. Nor does a delay count if its set was already damaged, out of balance or short. The card names such a delay, but the first option may still have one.

### Matching spares

16. A match gives only undamaged spares to sets, each spare once. No blade leaves a set, moves or changes its holds. Every set that gets a blade ends complete and approved, and no other approval changes.
17. A match is applied as it's listed. Its list has every set that gets a blade, with exactly its new blades and the forecast that it will then have.

- The match is shown before anything changes. Untick a turbine to leave it out, until the dialog is closed. If the board changes meanwhile, the match has to be worked out again.
- A match may use a delayed spare, and fills a set even if it will be late. It skips a set that has a damaged blade, or whose blades disagree. Its count of short sets includes those that are skipped or left out, and its count of spares that remain includes damaged ones.
- **The best match** has the most partly built rotors filled, and then the most sets. After that it fills the turbine that's due first, then the next, and so on. Last come the fewest dates missed and then days late among the sets that it fills, and the fewest spares used that have left the yard. Equal dates go by name, character by character, so T10 comes before T2.
- **Each model is matched by itself.** With up to 12 undamaged spares, the match is the best. With more, the search may settle, though no set stays short that the remaining spares could fill. The dialog then says that a better match may exist, unless it can tell that there's none, as when every set that could be filled is on time with blades from the port or the yard.
- The search counts its effort and not the time, so the same board gives the same match all day. The page waits for it, which took at most 0.8 seconds on the farms that were timed, of 30 to 300 turbines.

### Imports

18. A file goes in whole or not at all.
19. An import of turbines adds a turbine with an empty set for every row that's read, and changes nothing that was on the board.
20. An import of blades never moves a blade that's on the board, gives it to another set or changes its holds. Any new blade is a spare at the port.
21. An import approves no set. An approved set stays approved exactly if it's complete once all the new figures are in, so the order of the updates doesn't matter.

- **Columns.** Each import needs the columns of its example above, except for hold. Dates are written like 2027-04-02. A heading is read without regard to capitals, hidden characters or any kind of space at its ends, and two that then read alike refuse the file. An unknown column is ignored, and the notice names it if it has a heading. An import of blades knows all the columns of **Export CSV**, so it never names stage, set or hold.
- **One bad line** refuses the file, with the line and the reason. Only blank rows are skipped.
- **A new serial** adds a blade with its holds, which are written like `damaged`, `delayed to 2027-03-12` or `damaged and delayed to 2027-03-12`. A hold that can't be read is a bad line. So is a stage of Installed, which is read as a heading is.
- **A serial that's on the board** gives that blade the row's mass and moment. Its stage, set and hold cells aren't read, so an export can be corrected and imported again. The line is bad if its model isn't the blade's own, or if it has new figures for an installed blade.
- **A serial that's in the file twice** is a bad line, even with the same figures. So is one that an old board has under two spellings, since it could mean either blade.
- **The notice** counts the blades that were added, updated and unchanged, and names each set that loses its approval. A blade is unchanged if it already had both figures. A file of blades that changes nothing leaves nothing to undo.
- **An import's time grows with the square of its new blades.** It's worst for long serials that aren't in Latin letters, where a few thousand can take over a minute.

### Undo, backups and saving

Undo, Redo, restoring a backup and starting a new board replace the whole board. So unlike any other change, they can take an installed blade down, or bring one in.

22. A backup or a new board comes in only after a yes, and so does an Undo or a Redo that disturbs an installed blade.
23. A saved board that can't be read is discarded only after a yes.

- One Undo takes back a whole import, match or replacement of the board. Undo goes back at most 100 steps, and only until the page is closed or reloaded, or another tab changes the board. So download a backup before you replace a board.
- **Boards and backups from earlier versions still open.** Rules 1 and 2, and the first sentence of rule 3, are checked whenever one is read, and a board that breaks them isn't opened. Serials are compared there just as they're spelled, so a board that has one blade under two spellings still opens.
- A saved board that can't be read is kept. Every screen warns of each one, through changes and reloads, and offers its text to download, exactly as it was saved. If a second turns up while the browser's storage is too full for a copy of the first, it can take the first one's place.
- A browser that's killed can lose the last minute of changes.

## What's proved and what's tested

The proofs of the numbered rules stop at these places.

- **Searches.** Rules 13 and 16 hold because each option and match is checked as it's made. If one failed the check, the search would panic, and offer nothing. That the searches find anything, that an option mends its set, and that either is the best, are only tested.
- **Days and kilometers.** For a blade on the road or at the wrong site, the number of days to go is only tested, and its set's "On time" and rule 15 rest on that number. Also only tested are the days that a set is late or has to spare, and the hauling for a blade that has left the yard.
- **What a file says.** Rules 18 to 21 limit what an import can change once its rows have been read. That it copies every row's site, date, figures and holds rightly is only tested, so rules 9, 13 and 16 cover only the damage that's recorded on the board. Which spellings count as one serial is only tested too.
- **The page.** That it shows what the rules say, and asks them the right thing, is only tested. That includes which cell a blade was dropped on, which hold a button releases, the drawings, and the words of every card, warning, question and list.
- **Saving.** Rules 3, 4, 5 and 11 don't limit how a board differs from one that it replaces. Every other change, including one that's added later, has to be saved by `state.change`, and to prove there that it keeps them. The saving itself is only tested, as are two tabs at once and which board Undo brings back. What's proved about saving and about asking for a yes rests on Stet's experimental model of a page.
- **Old boards.** It's proved that every name which an earlier version could save is still valid. That a whole old board opens is only tested.
- **Panics.** The claims are about calls that return, and none says that the page never panics.

Besides worked cases, the tests make these comparisons.

- **Options.** On 3,000 small drawn boards and more, with every kind of trouble, the first option is compared with every chain and trade. The others are checked to be chains or trades and in order, and those that refill every set to be the next best. A search that's cut short is checked against the length that it reports. On farms of up to 50 sets or 120 spares, the first option is compared only with every trade, with borrowing from one set and with taking spares from the yard, and on six more with what plain chains alone gave.
- **Matches.** On 1,500 small drawn boards and more, the match is compared with every way to hand out the spares. The search for more than 12 is compared with the best on boards of 12 and 15 spares. It also has to fill every set on time on drawn farms of up to 100 turbines, whose blades come on up to four ships.
- **Imports.** Files of updates in shuffled orders are compared with a plain model, and files with drawn headings with plain ones. An export has to change nothing when it's imported.
- **The page.** On drawn boards, what the dialogs for options and matches show is compared with what they then save. The examples above are run from this file.

## The code

site/src/rules has the rules and most of the claims, with no page in them.

| Job | Files |
|-|-|
| The board and its dates | blades.stet and board.stet have the records and the only ways to change them. forecast.stet explains the measures of lateness, schedule.stet makes the lanes, and sample.stet makes the sample. |
| Changes that are worked out and then applied | pending.stet explains them. The four kinds are in proposal.stet, placement.stet, matching.stet and blade_import.stet. |
| The search for options | search.stet works on a pool.stet, and keeps the best in a shortlist.stet. chains.stet has the steps of a plain chain, detours.stet has the other steps, and trades.stet has the trades. |
| The search for a match | match_search.stet makes a shipment.stet for each model. It gives a small one to best_match.stet, and a large one to large_match.stet, which uses scramble.stet and dice.stet. |
| CSV files | spreadsheet.stet reads headings and cells for blade_import.stet and turbine_import.stet. blade_csv.stet has the blades' columns and the export. |
| The main rules again | guarantees.stet restates them as harms that can't happen, with its own arithmetic for balance. |

In site/src, state.stet holds the one board, and saves it through unreadable.stet, which keeps any that can't be read. commands.stet and files.stet change it, wording.stet has the shared sentences, navigation.stet knows what's open, and views/ draws it. The claims about handlers are in app.stet, state.stet and commands.stet.

Tests are beside the code or the view that they work, and share rules/fixtures.tests and reading.tests. The slow models are rules/every_chain.tests, which judges by rules/ranking.tests, and rules/every_match.tests. Keep those and guarantees.stet apart from the code that they check.

In views/lanes.stet and lanes.css, the handling of a drop outside the cells relies on sortable's `holding`, `is_pressed` and `sortable-gap`, so look there if that part changes.

The page uses Stet's look, icons, sortable, data_table, undo, uploads, dialog, toasts, tabs, tooltips and shortcuts. The lanes aren't a data_table, since their cells are lists to drag between. The match is a data_table with its own tick boxes, since a tick there means that a set is included and starts out on. Models, sites and sets are chosen from plain selects and not a combobox, since those lists are short. There's no menu, since the only candidate has a file chooser and needs a line of explanation, which suit a dialog.
