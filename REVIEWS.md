# Reviews

The five bugs below have been fixed. The owner has decided that all twelve questions stand as built.

## January 8, 2027, at d1ea91d

Three bugs were seen, all on the built page in Chromium, with touch, at 768 by 1024. In each, Ada, Ben, Cleo and Dev have lived here for over a year, and the only chore is Bath (5 points).

### Bugs, worst first

**1. After one failed save, a tab can stop saving until it's reloaded, and then all that was tapped in it is lost.** This is rare, since it takes full storage and a second tab.
- Input: open two tabs on an empty log. Fill the browser's storage, and tap Cleo in the first tab, which rightly says that it couldn't save. Free the storage. Tap Dev in the second tab, which saves. Back in the first, tap Ada, Ben and Ada, download a backup, and reload. A page test shows the loss too, with `set_storage_full`.
- Right: there's room again, so the three taps are saved, as they are if the second tab does nothing. Or else they're refused. Either way the backup has Dev's line, since README.md says "A backup has what its tab missed".
- Seen: the first tab never shows Dev's line. It takes each tap, with "Bath: 5 points to Ada" and the like, and saves none. Its banner stays up, but blames full storage and speaks only of "your last change". The backup has Cleo, Ada, Ben and Ada, and not Dev. After the reload, the Log has just Dev.
- If the second tab starts a new household instead, the first still shows the old one and takes a tap for it. README.md says that such a tab "has its next one refused".

**2. A line of any age counts as recent effort once it's given to a newcomer.**
- Input: Bath has 1 day between, and Eve moved in three days ago. The log has Ada's Bath of 300 days ago, and yesterday's, shared by the other four. Eve is "1 behind", and is offered Bath. Change the old line from Ada to Eve, whom its form lists.
- Right: no balance or offer moves, just as none does when a line that old is given to Ben. SPEC.md compares "recent effort", and both README.md and Fair share say that it covers the last 28 days at home.
- Seen: Eve has "5 points of a fair 1" and is "4 ahead", and Bath is offered to Ada.

**3. The Log's search doesn't find the days as the Log shows them.**
- Input: with lines for today, yesterday and Wednesday, January 6, search for "Today", "Yesterday" or "Wed".
- Right: the line whose When says just that. "Jan 6" and "Skipped" do find theirs.
- Seen: no lines, as if nothing had been done that day.

### For the owner to decide

README.md allows these, but each could hurt someone.

- **Should changing a line to skipped and back leave things as they were?** It doesn't if the chore's links have changed since. Ada washed 200 days ago, before Wash led to Fold, and the only wash since then has been folded. Save her line as skipped, and then give it back to her. A Fold appears, "17 days late", for the wash that was already folded. If the link has been taken away instead, a Fold that was waiting is lost. The form mentions neither.
- **Should the form list someone on the day they moved out?** It doesn't, unless they're on the line. Dev does Bath and moves out that day. Once his line is changed to Ada, it can't be given back to him.
- **Should the page notice a household that was set up under a wrong clock?** With one that's dated a year ahead, nobody is home. Nothing is offered or owed, and a Bath with 10 days between is "Due in 365 days". Nothing says why, and no form changes the day that someone moved in.
- **Should longer names fit an upright tablet?** A tile cuts off "Charlotte" and "Mohammed", and shows both Alexandra and Alexander as "Alexa…". If four people with such names share every line, the Log fits seven lines, and not the ten that README.md gives. With one or two doers it fits twelve or more.

### Tried, with nothing found

- 360 saves of the Change form, in 120 random households with trips, moves, set days, chains, retired chores and lines dated tomorrow. The form's names, the saved log, each person's points and each card's due day matched a separate model.
- Double taps on the forms' buttons, on Undo and on the buttons that ask first, at up to five sizes.
- Two tabs changing and removing one line, and killing the browser just after a Change.
- Restoring a backup twice, and ones that were empty, cut short, doubled or began with a byte order mark.
- Odd names, points that are out of range or not whole, and a two-digit year.
- 51,000 lines, or forty years of the usual chores. A tap took 0.6 s, and a Change's Save 0.3 s.

## January 8, 2027, again, at 898b3fd

This looked where the review above didn't. The code hasn't changed, so its three bugs still stand. Two more were seen, on the built page in Chromium, with touch. Ada, Ben, Cleo and Dev have lived here for over a year.

### Bugs, worst first

**1. A tap on one chore can log another, when two are logged in a row.** It happens if the finger is down 1.2 seconds after the tap before, which is when the list moves on.
- Input: at 768 by 1024, Bath (5 points), Mop (4), Vacuum (3) and Plants (1) are all due today, and the log is empty. Tap Ada on Bath. After 1.13 seconds, touch Ada on Mop, and lift the finger 0.12 seconds later.
- Right: Mop is logged, since that's the button that was pressed. At worst nothing is.
- Seen: the browser reports the touch on "Ada did Mop", but the page saves Vacuum, and says "Vacuum: 3 points to Ada". Mop stays on the list, and Vacuum leaves it undone. It did so in all four tries that spanned that moment. A second tap at 0.7 seconds logs Mop.

**2. On a small tablet, tapping the same spot twice can log a second chore.** It takes a tap that brings up a notice, which pushes the list down while it should be holding still.
- Input: at 600 by 960, Mop (hall) is 5 days late, and Bath (bathroom) is due today, just below it. Cleo did Bath 30, 20 and 10 days ago. Scroll just far enough to show Bath, tap Cleo on it, and tap the same spot 0.8 seconds later.
- Right: one line, for Bath, as at 768 by 1024. There the second tap lands on "Thanks, Cleo!" and does nothing.
- Seen: "Cleo keeps getting the bathroom" appears, Bath is pushed off the screen, and Mop is under the finger. Cleo gets lines for both, and the one Undo is for Mop. It's the same at 712 by 1138. It didn't happen with a gap of 0.45 seconds or less, or at 390 by 844.

**More on bug 3 above:** the Log's search also finds the wrong days. With one Bath (5 points) on each day from January 1 to 8, "Jan 6" finds its one line, but "Jan 1", "Jan 2" and "Jan 5" each find all eight.

### For the owner to decide

README.md allows these, but each could hurt someone.

- **Should a tap that wasn't saved say so where it's made?** With full storage and the usual chores, scroll down to "Mow the lawn" and tap Ada. The page says "Thanks, Ada!" and "7 points to Ada". The only warning is 765 pixels above the top of the screen, and the line is gone after a reload.
- **Should retiring a trigger make its follow-on late at once?** Wash leads to Fold (3 days), and the last wash was folded 59 days ago. Retire Wash, and Fold appears, "56 days late", with the laundry "Neglected", though there's nothing to fold. The question before retiring doesn't mention Fold.
- **Should "I'm back" end a trip that was extended?** A trip can't be edited, so Ben adds January 11 to 20 after January 3 to 10, and his tile says "Away through Jan 20". He taps "I'm back" on the 8th. On the 11th he's away again, unless he has also removed the second trip, which the form still lists.
- **Should the "more" form be refused if its chore has changed, as the other forms are?** Open it on Bath. In another tab, make Bath 8 points and retire it. The form still says "It's worth 5 points", and Log it gives Ada 8, for a retired chore.
- **Should a name that's typed under "Leads to" count?** Type "Fold" in full and tap Save, without picking it from the list. The form closes with no message and no link, so washing brings up nothing.
- **Should the page open from a file?** README.md says that it needs "no server to run". Opened from site/dist as a file, it only says "This page doesn't run from a file. Put it on a web server."
- **Should a finger be able to read Fair share's daily bars?** A mouse gets "Tue, Jan 5: 1 point", but a tap or a long press gets nothing.
- **Should an example that's been made someone's own stop saying that it's an example?** With all four renamed, the banner is still there 100 days later. Its one button leads to replacing the household.

### Tried, with nothing found

- 4,800 random taps, entries and changes of date, over all four screens at four sizes. Nothing panicked. At 80 points along the way, every screen matched a fresh tab, and the cards and each person's points matched a separate model.
- Six time zones, each with another browser language, and a midnight when the clocks change. Forms, the untouched example and an unsaved household left open overnight.
- A tab that was frozen, or left and come back to, while another saved. Killing the browser just after a first setup or a restore. Blocked storage, and a restore into full storage.
- Dates typed key by key, trips and starts in the years 1 to 275760, a held Enter key, and removing the only line on the Log's last page.
- A pile of follow-ons that were never done. A tap took 0.3 s with 1,000 cards, and 1.4 s with 3,000.
