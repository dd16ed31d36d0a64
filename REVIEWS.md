# Reviews

## January 8, 2027, at d1ea91d

Three bugs were seen, all on the built page in Chromium, with touch, at 768 by 1024. In each, Ada, Ben, Cleo and Dev have lived here for over a year, and the only chore is Bath (5 points).

### Bugs, worst first

**1. After one failed save, a tab can stop saving until it's reloaded, and then all that was tapped in it is lost.** This is rare, since it takes full storage and a second tab.
- Input: open two tabs on an empty log. Fill the browser's storage, and tap Cleo in the first tab, which rightly says that it couldn't save. Free the storage. Tap Dev in the second tab, which saves. Back in the first, tap Ada, Ben and Ada, download a backup, and reload. A page test shows the loss too, with `set_storage_full`.
- Right: there's room again, so the three taps are saved, as they are if the second tab does nothing. Or else they're refused. Either way the backup has Dev's line, since README.md says "A backup has what its tab missed".
- Seen: the first tab never shows Dev's line. It takes each tap, with "Bath: 5 points to Ada" and the like, and saves none. Its banner stays up, but blames full storage and speaks only of "your last change". The backup has Cleo, Ada, Ben and Ada, and not Dev. After the reload, the Log has just Dev.
- If the second tab starts a new household instead, the first still shows the old one and takes a tap for it. README.md says that such a tab "has its next one refused".

**2. A line of any age counts as recent effort once it's given to a newcomer.**
- Input: Bath has 1 day between, and Eve moved in three days ago. The log has Ada's Bath of 300 days ago, and yesterday's, shared by the other four. Eve is "1 behind", and is offered Bath. Change the old line from Ada to Eve, whom its form lists.
- Right: no balance or offer moves, just as none does when a line that old is given to Ben. SPEC.md compares "recent effort", and both README.md and Fair share say that it covers the last 28 days at home.
- Seen: Eve has "5 points of a fair 1" and is "4 ahead", and Bath is offered to Ada.

**3. The Log's search doesn't find the days as the Log shows them.**
- Input: with lines for today, yesterday and Wednesday, January 6, search for "Today", "Yesterday" or "Wed".
- Right: the line whose When says just that. "Jan 6" and "Skipped" do find theirs.
- Seen: no lines, as if nothing had been done that day.

### For the owner to decide

README.md allows these, but each could hurt someone.

- **Should changing a line to skipped and back leave things as they were?** It doesn't if the chore's links have changed since. Ada washed 200 days ago, before Wash led to Fold, and the only wash since then has been folded. Save her line as skipped, and then give it back to her. A Fold appears, "17 days late", for the wash that was already folded. If the link has been taken away instead, a Fold that was waiting is lost. The form mentions neither.
- **Should the form list someone on the day they moved out?** It doesn't, unless they're on the line. Dev does Bath and moves out that day. Once his line is changed to Ada, it can't be given back to him.
- **Should the page notice a household that was set up under a wrong clock?** With one that's dated a year ahead, nobody is home. Nothing is offered or owed, and a Bath with 10 days between is "Due in 365 days". Nothing says why, and no form changes the day that someone moved in.
- **Should longer names fit an upright tablet?** A tile cuts off "Charlotte" and "Mohammed", and shows both Alexandra and Alexander as "Alexa…". If four people with such names share every line, the Log fits seven lines, and not the ten that README.md gives. With one or two doers it fits twelve or more.

### Tried, with nothing found

- 360 saves of the Change form, in 120 random households with trips, moves, set days, chains, retired chores and lines dated tomorrow. The form's names, the saved log, each person's points and each card's due day matched a separate model.
- Double taps on the forms' buttons, on Undo and on the buttons that ask first, at up to five sizes.
- Two tabs changing and removing one line, and killing the browser just after a Change.
- Restoring a backup twice, and ones that were empty, cut short, doubled or began with a byte order mark.
- Odd names, points that are out of range or not whole, and a two-digit year.
- 51,000 lines, or forty years of the usual chores. A tap took 0.6 s, and a Change's Save 0.3 s.
