# Who Did the Chores

A chore log for the tablet in a shared kitchen. Chores grow more pressing as they're left, a drawing of the house gathers dust where they are, and the next one is offered to whoever has carried the least.

It's written in Stet, whose pages are experimental, and has only been tried in Chromium. It needs Node 22.15 or later to build, and no server to run.

    stet run --watch    # serves the page, and prints its address
    stet test           # runs the tests, some of them in Chromium
    stet prove          # proves the claims
    stet release        # writes the site to site/dist

## Using it

A first visit shows an example household. **Set up your own** asks for your names.

- **Today.** Tap your name on a chore when it's done. **more** logs one that was shared, done up to six days ago, or skipped. **trips** says when you're away. Tap a room or a person to see just their jobs.
- **Fair share** sets each person's effort against their share, and shows who gets which room.
- **Log** lists all that was done. Remove a line to correct a mistake.
- **Setup** changes the housemates and the chores, and downloads or restores a backup.

Everything stays in this browser. Five years of the usual chores take about a tenth of its storage.

## The rules

The rules are in site/src/rules, and so are the proofs. That the screens pass them the right values and draw their answers is only tested.

**Nobody builds up a debt for days spent away.** A chore is owed equally by those who were home that day. A person's balance is what they carried less what they owed, over their last 28 days *at home*.
- Proved: only those who were home owe any of a chore, and if anyone was, their parts add up to its value. From the eve of a trip to its last day, the traveler's share doesn't change and they lose none of what they'd carried.
- Only tested: the totals themselves, that a resident who isn't on a trip counts as home, and adding, joining and ending trips.

**A shared chore's points add up to exactly its value.** They're divided in hundredths, so 5 points for three is 1.66, 1.67 and 1.67.
- Proved: the parts go to those who did it, add up to its value, and differ by at most a hundredth.

**A follow-on chore appears once for each time its trigger was done.** It stays until it's done or skipped, and doesn't also come up by the calendar. A skipped trigger leads to nothing.

What's waiting goes by the days on which things were done, whatever order they were logged in. Doing or skipping a follow-on settles the earliest open trigger that's dated that day or before, whichever card was tapped. If there's none it settles nothing, and never a later day's. A line that's dated after today, by a wrong clock, neither brings one up nor settles one until its day comes.

The log has no times, so within one day triggers count as coming before their follow-ons. A fold in the morning, with nothing else waiting, settles a wash from that evening.
- Proved: logging a chore records its follow-ons. The list has a follow-on once for each of those up to today, less one for each time that it was done or skipped while one from that day or before was open. It's the earliest that are settled. A retired chore isn't listed.
- Proved: removing a line and logging it again, with the same chore, day and follow-ons, leaves the same ones waiting since the same days. Doing or skipping one that's waiting, on any day since it came up, takes away the earliest of that chore and no other.
- Only tested: finding which chores are follow-ons, turning those that wait into cards with due days, that Remove takes out just its own line, the days that **more** offers, and that follow-ons can't go round in a circle.

**Chores grow more pressing.** Pressure is the time since a chore was last done or triggered, divided by its interval. A room is slipping once a job in it is late, and neglected once that's by more than a whole interval.
- Proved: a job's pressure rises with each day that it's left. Jobs that are ready come before the rest, and each group is in order of pressure. A room is slipping or neglected exactly when one of its jobs is late.
- Only tested: each job's due day, that a job is ready once it's due or triggered, and the line between slipping and neglected.

**The next chore is offered to whoever has carried the least.** That's the lowest balance, with the offers further up the list counted as carried.
- Proved: only those who are home are candidates, and each job goes to a candidate with the lowest load, if there's any candidate.
- Only tested: working out that load.

**It notices when one person always gets a room.** That's when they worked on all but one of its last six days of work, on at least four, and on over twice as many as anyone else. This is only tested.

## Where the brief was silent

- A rut doesn't overrule the points. It settles a tie, and otherwise the page suggests a swap.
- Each person has their own 28 days, so after a trip the balances needn't add up to zero.
- A chore that's done on a day away still earns its points.
- Changing a chore's points or follow-ons doesn't change what's already logged.
- If different chores trigger the same follow-on on one day, the chore that was added first has its follow-on settled first.
- On any of a follow-on's cards, **more** offers those of the last six days on which doing it would take one off the list.
- A chore that has stopped being a follow-on keeps what was waiting. Once the last of those is settled, it's listed by the calendar again.
- The six rooms are fixed, since each has a drawing. There can be more or fewer than four housemates.

## The code

site/src/state.stet holds the saved household, and site/src/views has the screens, each beside its styles and tests. saved/ records the layout of what's stored.

The page uses Stet's look, data_table, tabs, dialog, toasts, tooltips, MultiSelect, avatar, icons and uploads. It leaves out sortable, since pressure sets the order; tree_view, since a follow-on can have several triggers; menus and shortcuts, since every action is a button for a finger; and relative_time, since it counts in days. The bars and the house are drawn by hand.
