# Turbine Blade Set Board

A transport board that keeps wind turbine blades in balanced sets of three, and finds the least disruptive regrouping when one is damaged or delayed. It's a web page with no server, and it saves the board in your browser. It's written in Stet, whose pages are experimental, and it has only been tried in Chromium.

    stet run --watch    # serves it at http://127.0.0.1:8080
    stet prove          # proves the claims
    stet test           # runs the tests, some of them in Chromium
    stet release        # writes the site to site/dist

## Using it

The first visit shows a sample project with one damaged blade and one delayed one. Press **Review** on either.

- **Drag a blade** through port, storage yard, on the road, at the tower and installed, or to another turbine. If you let go outside the cells, it stays where it was, though a screen reader may still say that it was dropped. Its handle works by the keys too.
- **Click a blade** to hold it for damage or delay, move it or correct its measurements. If a hold puts a date at risk, the page offers chains of swaps and trades of whole sets, each with its extra hauling and the dates that it rescues. Cards that would read alike name the moves that tell them apart. The same search fills a set that's empty, short or out of balance.
- **Blades** lists them all, and imports and exports CSV. A row with a serial that's on the board updates that blade's mass and moment. A row with a new serial adds a spare at the port, with its holds, which are written like `damaged`, `delayed to 2027-03-12` or `damaged and delayed to 2027-03-12`. A file is refused if it lists a new blade as installed, or gives one a hold that can't be read. **Models and sites** has the tolerances and the roads.
- **Import turbines,** on the Board screen, reads a CSV file with the columns name, model, site and install_on (like 2027-04-02), as a file of blades is read. Each row adds a turbine with an empty set. One bad line refuses the whole file, and one Undo takes back a whole import.
- **Match spares** is on the Board screen whenever a set is short. It proposes spares for all the short sets together, and shows the match before anything changes. Untick a turbine to leave it out, until the dialog is closed. Applying the match approves each set that it fills, and one Undo takes it back. If the board changes while the match is open, it has to be worked out again before it can be applied.
- The folder button downloads or restores a backup, or starts an empty board. Ctrl+Z undoes a change. It goes back at most 100 steps, and only until the page is closed or reloaded, or another tab changes the board. Replacing the board is one of those steps, so download a backup first. Undo asks first if that would take down an installed blade, and after a yes it does.
- **A saved board that can't be read is kept.** Every screen warns of it, through changes and reloads, and offers its text to download, exactly as it was saved. It goes only when you discard it and say yes. If there are several, each has its own warning.
- A browser that's killed can lose the last minute of changes.

## The rules, and what's proved

These are proved for every board and every change to one, apart from the gaps that are named here and below. A set is *complete* if it has three blades within the tolerance. A *chain* is one of the options for mending a set, and here includes a trade of whole sets. A *match* is what Match spares proposes.

1. **Approval.** An approved set has exactly three blades of one model, and no two of them differ by more than the tolerance, in mass or in moment. So a new measurement or tolerance that breaks a set withdraws its approval.
2. **One place for each blade.** No blade is in two sets, or twice in one. A blade can't be added if its serial is already on the board. Which spellings count as the same serial is only tested.
3. **Installed blades.** An installed blade is in a set, at that turbine's site, and isn't on hold. It stays installed, on the same turbine and with the same measurements.
4. **No set is broken in silence.** A chain or a drag names every complete set that it would leave incomplete. Neither is applied if the board has changed since it was worked out. A drag needs a yes for each set that it breaks, and for a blade that it installs.
5. **Installing.** A blade is installed only from an approved set, on that set's turbine, and not while it's on hold.
6. **Forecasts.** A set is never called on time if it's incomplete, has a damaged blade, or has a blade that's forecast to arrive after its date. A blade at the port or in the yard is forecast to take the whole of any delay and of the road ahead. A turbine is called installed only if all three of its blades are. A chain counts a date as rescued only if it was at risk, and is on time or installed afterward.
7. **Hauling.** A blade that's still at the port or in the yard adds no hauling when it changes sets.
8. **Recalls.** A blade that goes from a tower to the road is on that site's road, even if it changes sets in the same move. A blade at the wrong site, or on its road, is forecast to take longer to reach its own tower than it would from the yard.
9. **Applying a chain** makes each swap that it lists, and changes nothing else but approvals. Sets that are still complete keep their approval. The set that the chain is for is approved if it's complete, and no other set gains an approval. That the chain does mend that set is only tested.
10. **A drag** puts the blade in the set and at the stage that were asked for, and moves no other blade. A blade that isn't installed can always go to any stage before Installed, in its own set or in one of its model that has room.
11. **Holds.** Adding or releasing a hold for damage never changes a blade's delay, and the other way round.
12. **No chain** moves an installed blade, or gives a set a damaged one.
13. **A match** gives only undamaged spares to sets, each spare once. No blade leaves a set, moves or changes its holds. Every set that gets a blade ends complete and approved, and no other approval changes.
14. **A match is applied as it's listed.** Its list has every set that gets a blade, with exactly its new blades and the forecast that it will then have. It's refused if the board has changed since it was worked out.
15. **An import of turbines** adds a turbine with an empty set for every row that's read, or adds none. It changes nothing that was on the board.
16. **An import of blades** never moves a blade that's on the board, gives it to another set or changes its holds. Any new blade is a spare at the port. The file goes in whole or not at all, and not if the board has changed since it was read. It approves no set, and an approved set stays approved exactly if it's complete with all the new figures.
17. **No set is delayed in silence.** A chain counts a set as delayed exactly if the last of its undamaged blades would then be forecast to arrive after its date, and later than before. That's so even if the set is damaged, out of balance or short, before or afterward. That the chain's card and "Best option" name each such set, other than the one that the chain is for, and that its row under Installation dates gives the days late, is only tested.

Where the proofs stop:

- **What a file says.** Rules 15 and 16 limit what an import can change, but don't say that it copies the file rightly. It's only tested that no row but a blank one is skipped, that a turbine gets its row's site and date, that a blade gets its row's figures, and that a new blade gets its row's holds. So rules 6, 12 and 13 cover only the damage that's recorded on the board. The order of a file's updates is proved not to matter once they've been read, and tested from the file on.
- **Days and kilometers.** For a blade on the road or at the wrong site, the number of days to go is only tested, and its set's "On time" and rule 17 rest on that number. Also only tested are the days that a set is late or has to spare, and the hauling for a blade that has left the yard.
- **Chains and matches.** Rules 12 and 13 hold because each chain and match is checked as it's made. If one failed the check, the search would panic, and offer nothing. That the searches find anything, or the best, is only tested.
- **Replacing the board.** Undo, Redo, restoring a backup and starting a new board replace all of it, so they can take an installed blade down, or bring one in. It's proved that a backup or a new board comes in only after a yes, and so does an Undo or a Redo that disturbs an installed blade. What the question says is only tested.
- **Saving.** Every other change, including one that's added later, has to be saved by `state.change`, and to prove there that it keeps rules 3, 5, 8 and 11. The saving itself is only tested. What's proved about saving and about asking for a yes rests on Stet's experimental model of a page.
- **Unreadable boards.** It's proved that one is discarded only after a yes. That it's kept until then is only tested. If a second one turns up while the browser's storage is too full for a copy of the first, it can take the first one's place.
- **Opening a board.** Rules 1 and 2, and the first sentence of rule 3, are checked at run time whenever a saved board or a backup is read. One that breaks them isn't opened. Serials are compared there just as they're spelled, so a board that already has one blade under two spellings still opens. It's proved that every name which an earlier version could save is still a valid name. That a whole board from an earlier version opens is only tested.
- **Panics.** The claims are about calls that return, and none says that the page never panics.

Most claims are in site/src/rules, where guarantees.stet restates the main ones as harms that can't happen, with its own arithmetic for balance. Those about handlers are in app.stet, state.stet and commands.stet.

The rest is only tested:

- **That the page shows what the rules say, and asks them the right thing.** That includes which cell a blade was dropped on, if any, the drawing of rule 14's list, the words of rule 4's warnings, which hold a button releases, what the question before installing and the notice of a removal name, and the tick that a chain needs. On generated boards, the swaps and the warning that the dialog shows are compared with what it then saves.
- **The search.** On 3,000 small generated boards and more, its first option is compared with every chain and trade, as those are defined below. There any set may be empty, short, out of balance, late or held, and a chain may leave sets short. The other options are checked to be chains or trades and in order, and those that refill every set to be the next best. A search that's cut short is checked against the length that it reports. On drawn farms of up to 50 sets or 120 spares, the first option is compared only with every trade, with borrowing from one set and with taking spares from the yard. On six more, it's compared with what plain chains alone gave. Whatever it finds goes through the proved rules.
- **Which match is chosen,** why a set stays short, and whether a better match may exist. On 1,500 small drawn boards and more, the match is compared with every way to hand out the spares. The search for more than 12 is compared with the best on boards of 12 and 15 spares. It also has to fill every set on time on drawn farms of up to 100 turbines, whose blades come on up to four ships. On drawn boards, the blades and forecasts that the dialog shows are compared with what it then saves.
- **Which rows of a file of blades are updates,** which are refused, and the notice. On drawn boards, files of updates in shuffled orders are compared with a plain model, and an export is checked to change nothing.
- **How headings are read,** and that an unknown column is never ignored without being named. Files with drawn spellings are compared with plain ones, and the notice is read back for drawn sets of columns.
- **The limits on names and figures** at each form and import, and what their refusals say.
- **The drawings,** the export, which board Undo brings back and how far it goes, and two tabs at once.

## Limits to keep in mind

- **The order of options** counts only dates that are newly missed, besides that of the set being mended. So an option ranks no higher for rescuing a second set. Nor does it count a delay to a set that was already damaged, out of balance or short. The card names such a delay, but the first option may still have one.
- **An option may use a spare that another set needs,** and doesn't say so. Each set's options are worked out by themselves.
- **Loading a blade counts it as halfway at once,** which can hide a missed date. A set that's 1 day late with a blade in the yard may be called on time as soon as that blade is on the road.

## What the brief left open

- **Balance** is a blade's mass in kg and its static moment in kg·m, both in whole numbers. Each model has a tolerance for each, and a gap of exactly the tolerance is allowed.
- **Least disruptive** means, in this order: the fewest sets left short, dates missed, days late, blades moved that have left the yard, extra kilometers, blades moved in all and blades left missing from sets. The limits above say which dates and days count. A tie after that goes to the chain that disturbs the sets needed last, and then to the one whose short sets are needed last. So three swaps in the yard beat two that turn a truck round.
- **A chain** has at most four swaps, each of which puts a blade in a set. A blade that joins a set matches all that the set ends with. No other set ends with more blades than it had. One that ends with as many may send its own to the spares, and two may trade with each other. One that's left short may get some back, but sends none to the spares, and is never a partly built rotor.
- **If there are too many chains to try,** the shorter ones come first, and the dialog says how far it got. No chain of that length or less beats the first option, but a longer one may. Plain chains, in which each other set only replaces what it gives or is left short, have an allowance of their own, so the rest never crowd them out. The options can therefore be longer than the length that was searched in full. If some option refills every set, those that leave one short get less effort, so the best of them may be missed.
- **A trade of whole sets** may take five or six swaps. The set takes all three blades of one other set, which must be complete. It gives that set all of its own undamaged blades, which must agree with each other, and its damaged ones go to the spares. Neither set may have an installed blade, and the other may have no damaged one. Every trade is tried, however large the board, and ranked with the chains in the same order.
- **Every road runs through the yard.** The port is 2 days from it, and a blade on the road counts as halfway. Extra hauling is the way out and back for a blade that's no longer wanted where it was sent, or 2 km between towers of one site. Trucks and cranes aren't scheduled.
- **A swap changes sets, and moves no truck.** A blade that's at the wrong site, or on its road, is marked "Recall from …". It keeps the mark when it goes from that tower to the road, even in a move that also changes its set. It then counts as halfway back to the yard, with the whole haul to its own site still ahead. The mark goes once the blade is moved to the port, the yard, its own tower or Installed, or is given to a set at the site that it's marked with.
- **A blade can be both damaged and delayed.** Each hold is added and released by itself, and both are shown. While it's damaged, it's treated as any damaged blade is.
- **A held blade stays in its set,** which keeps its approval, until it's swapped out. A damaged blade is never offered to a set. A delayed one can travel from the date that you give, so it may be traded to a later turbine.
- **A damaged blade doesn't stop the other two from being installed.** The question before installing names it, and says that its replacement will have to match what's installed.
- **Removing a blade or a turbine** needs no question. The notice names any complete set that a removed blade leaves incomplete, approved or not.
- **Applying a chain approves the set that it's for,** and keeps the approval of each other set that's still complete.
- **A name or a serial may have 60 characters,** in any alphabet. A letter with its accents or other marks counts as one. A serial is counted in its standard form, where ß becomes SS. A mass is from 1 to 1,000,000 kg, and a moment from 1 to 100,000,000 kg·m. A refusal gives the limit.
- **Serials are kept in a standard form,** so that one blade can't be entered twice. That's in capitals, with plain dashes, single spaces and no hidden characters. K-101 and K101 are different blades, and so are serials with look-alike letters from different alphabets. To change a name, a serial or the model of a blade or a turbine, remove the record and add it again.

## How an import reads headings

- In both imports, a heading is read without regard to capitals, hidden characters or any kind of space at its ends. So is a new blade's stage. Two headings that then read alike refuse the file.
- A column that the import doesn't know is ignored, and the notice names it if it has a heading. An import of blades knows all the export's columns, so it never names stage, set or hold.

## How an import updates blades

- A row for a blade that's on the board gives it the row's mass and moment. Its stage, set and hold cells aren't read, so an export can be corrected and imported again. One file may both add and update.
- One bad line refuses the whole file, with the line and the reason. That includes a serial that's in the file twice, even with the same figures, and a model that isn't the blade's own.
- **An installed blade keeps its measurements,** as rule 3 says. Its row counts as unchanged if it has the same figures, and refuses the file if it has others.
- **Sets are judged once all the new figures are in,** so the order of the rows doesn't matter. A set that ends within the tolerance keeps its approval. One that doesn't loses it, and the notice names it. An import never approves a set.
- The notice counts the blades that were added, updated and unchanged. A blade is unchanged if it already had both figures. One Undo takes back the whole import, and a file that changes nothing leaves nothing to undo.
- An old board may have one serial under two spellings. A row for that serial refuses the file, since it could mean either blade.

## How spares are matched

- A match uses only spares that aren't damaged, and may use a delayed one. It fills a set completely or leaves it alone, and fills it even if it will be late. It skips a set that has a damaged blade, or whose blades disagree.
- **The best match** has, in this order: the most partly built rotors filled; the most sets filled; the turbine that's due first filled, then the next, and so on; the fewest dates missed and then days late, among the sets that it fills; and the fewest spares used that have left the yard. Equal dates go by name, character by character, so T10 comes before T2.
- **Each model is matched by itself.** With up to 12 undamaged spares, the match is the best. With more, the search may settle, and the dialog then says that a better match may exist. It doesn't say so when it can tell that there's none, as when every set that could be filled is on time with blades from the port or the yard.
- The search counts its effort, and not the time, so the same board gives the same match all day. The page waits for it, which in Chromium took at most 0.8 seconds on the farms that were timed, of 30 to 300 turbines. Even when it settles, no set stays short that the remaining spares could fill.
- The count of short sets includes those that are skipped or left out, and the count of spares that remain includes damaged ones.

## The code

site/src/rules has the board, the forecast and the search, with no page in them. In the search, chains.stet has the steps of a plain chain, and detours.stet has the rest. For a match of spares, matching.stet has the rules, and match_search.stet makes a shipment.stet for each model. It gives a small one to best_match.stet, and a large one to large_match.stet, which moves blades about by scramble.stet. manifest.stet reads and writes the CSV files. state.stet holds the one board, commands.stet and files.stet change it, unreadable.stet keeps those that can't be read, wording.stet has the shared sentences, and views/ draws it.

The page uses Stet's look, icons, sortable, data_table, undo, uploads, dialog, toasts, tabs, tooltips and shortcuts. The lanes aren't a data_table, since their cells are lists to drag between. The match is a data_table with its own tick boxes, since a tick there means that a set is included and starts out on. Models, sites and sets are chosen from plain selects and not a combobox, since those lists are short. There's no menu, since the only candidate has a file chooser and needs a line of explanation, which suit a dialog.
