# Who Did the Chores

This page is a chore log for the tablet in a shared kitchen. Housemates tap their names when they finish a chore. Chores grow more pressing as they're left, a drawing of the house gathers dust where they are, and the next one is offered to whoever has carried the least. Nobody owes anything for days away.

## Getting started

The page is written in Stet, and needs Node 22.15 or later to build. Run this in the project's folder, and open the address that it prints.

    stet run --watch

A first visit shows an example household. Here is how to start your own and log its first chore.

1. Tap **Set up your own**. Type Ada, Ben, Cleo and Dev, leave **Start with the usual chores** ticked, and tap **Move in**.
2. To do now lists "Clean the toilet", which is offered to Ada, and "Wash up", which is offered to Ben. An offer shows as "your turn" under a name, but anyone can do any chore.
3. Say that Ada washes up. Tap **Ada** on "Wash up", and the page says "Wash up: 3 points to Ada".
4. Each of the four owes a quarter of those points, so Ada is now "2 ahead" and the others are each "1 behind". A moment later the list moves on, and "Clean the toilet" is offered to Ben instead.

There are four screens.

- **Today** lists what needs doing. A card's **more** logs a chore that was shared, done up to six days ago, or skipped. A housemate's **trips** says when they're away. Tap a room or a person to see just their jobs.
- **Fair share** sets each person's effort against their share, and shows who gets which room.
- **Log** lists all that was done. A line's pencil, **Change**, corrects who did it, and its bin, **Remove**, takes it out.
- **Setup** changes the housemates and the chores, and downloads or restores a backup.

To put it on a tablet, run `stet release`, and copy site/dist to any static host. The page has no server of its own, but it doesn't open from a file. Everything stays in the tablet's browser, where five years of the usual chores take about a tenth of the storage. Stet's pages are experimental, and this one has only been tried in Chromium.

## What's proved, and what's only tested

| Topic | Proved | Only tested |
|-|-|-|
| [Fair shares](#fair-shares) | Someone's days away add nothing to their share, and a shared chore's points add up to exactly its value. | Every trip can be reached, and the daily bars are right. |
| [Follow-ons](#follow-ons) | One appears for each time that its trigger was done. | **more** offers the right days. |
| [Pressure](#pressure) | Each job's due day and place in the list follow the rules. | No job with days between is due over an interval away. |
| [Set days](#set-days) | A chore is due on its earliest set day that isn't settled. | A pattern falls on the right dates. |
| [Offers and ruts](#offers-and-ruts) | A job goes to whoever has carried the least, and no rut is missed or made up. | A rut at one chore changes no offer. |
| [Changes](#changing-the-household) | A change does just what was asked, and it takes a yes to retire a chore or move someone out. | The right question is asked. |
| [Saving](#saving) | Mending a save loses no person, chore or line. | Saves, backups, full storage and two tabs work as described. |
| [The screens](#the-screens) | Nothing is proved here. | They pass the rules the right values and draw their answers, and taps, search and the date work. |

A proof says that an answer is right, and not that there always is one. Indexes and sums are checked as the page runs, and nothing proves that a loop ends.

## The rules

A *line* is one entry in the log, and a *job* is one card on Today. When washing leads to folding, each wash is a *trigger*, folding is its *follow-on*, and the line that does or skips that folding *settles* the trigger. Take any rule that isn't marked as proved to be only tested.

### Fair shares

- Proved: someone is home on just the days from moving in until moving out that no trip covers. Adding a trip adds just its days, and removing one leaves the others as they were given, even those that it touches or overlaps. Coming home ends the trips that have begun, and changes no earlier day. "Away through" is the last day before they're really back.
- Proved: a line's points go to those who did it, even on a day away. They're divided in hundredths, into parts that add up to its value and differ by at most one, so 5 points for three is 1.66, 1.67 and 1.67. No line names anyone twice.
- Proved: a line is owed by just those who were home on its day, even if its chore grew late during a trip. One that settles a trigger is only owed by those who were also home on that trigger's day, and by nobody if there are none, though its doers earn the same. The parts differ by at most a hundredth, and if anyone owes the line they add up to its value.
- Proved: a line's trigger is the earliest one, from its day or before, that no earlier line has settled. Nothing that's logged for a later day changes that.
- Proved: a person's balance is what they carried less what they owed, over their last 28 days *at home*. It counts every line whose own day is from the first of those until today, and no other. For someone who has had fewer, the days just before they moved in make up the 28. Work on those days earns its points, and they owe nothing for them.
- Proved: the days of a trip leave the traveler's share as it was on its eve, and take away none of what they'd carried. A chore that was done or triggered on a day away adds nothing to their share, then or later.

Each person has their own 28 days, so after a trip the balances needn't add up to zero. A follow-on's lines of one day, skips included, settle triggers in the order they were logged. In a chain, only a line's own trigger counts, and not what led to that.

Shares follow the log and the trips as they now stand. So a traveler's totals can move if a line from before the trip is logged late, changed or removed. Removing a line, or changing it to or from skipped, may change who owes a later follow-on.

It's only tested that every trip can be reached, and that the six weeks of daily bars are right.

### Follow-ons

- Proved: logging a chore records its follow-ons, and skipping it records none. A follow-on is listed once for each trigger up to today that isn't settled, and doesn't also come up by the calendar. Each card has its own trigger, and is due one interval after that.
- Proved: what's waiting goes by the days on which things were done, whatever order they were logged in. Doing or skipping a follow-on settles the earliest open trigger that's dated that day or before, and takes away no other. If there's none it settles nothing, and never a later day's. A line that's dated after today, by a wrong clock, neither brings one up nor settles one until its day comes.
- Proved: a chore that isn't a follow-on is listed exactly once, by the calendar. But one that has stopped being a follow-on keeps what was waiting, and each of those is listed instead until the last is settled. A retired chore isn't listed.
- Proved: removing a line and logging it again, with the same chore, day and follow-ons, leaves the same ones waiting since the same days.
- Proved: the chores in use never lead round in a circle, and no chore or line leads to one that doesn't exist. A link is refused for no other reason.

It makes no difference which of a follow-on's cards is tapped. The log has no times, so within one day triggers count as coming before their follow-ons. A fold in the morning, with nothing else waiting, settles a wash from that evening. If different chores trigger the same follow-on on one day, the chore that was added first has its follow-on settled first.

On any of a follow-on's cards, **more** offers those of the last six days on which doing it would take one off the list. The days that **more** offers are only tested.

### Pressure

- Proved: a calendar chore with days between is due one interval after it was last done or skipped, up to today, or else on its first due day.
- Proved: a job's pressure is the time since it was last done or triggered, divided by its interval, in whole thousandths. It rises with each day that the job is left, once its interval has begun.
- Proved: a job is ready exactly when it's due or triggered. Those that are due or late on one of their set days come first, then the others that are ready, and then the rest. Each group is in order of pressure.
- Proved: a room is fresh exactly when none of its jobs is ready, slipping once one is late, and neglected once that's by more than a whole interval.

Shortening the interval of a chore that has never been done brings it due within the new one. It's only tested that the interval of every job without set days has begun, so that none is due further off than that. A wrong clock or a restored backup can break this for a chore that has never been done.

### Set days

In place of days between, a chore can have set days: one or more weekdays, every 1 to 4 weeks, and a start date. Weeks run from Monday to Sunday, and are counted from the first set day's. For these rules the pattern runs backward past its start, but the chore is never due there.

- Proved: the first set day is the first chosen weekday on or after the start.
- Proved: a line, done or skipped, counts for the next set day if that's at most two days off, and nearer than the latest one up to the line's own day. Otherwise it counts for that latest one. It settles that day and all before it.
- Proved: by the calendar, the chore is due on the earliest set day that no line up to today has settled, and its interval runs from the set day before that. No set day is passed over unless the chore has a line from two days before it, or later.
- Proved: logging or removing a line changes no chore, and nor does a trip. So doing it early, late or twice never moves its set days.
- Proved: the check that **more** makes allows a skip exactly when that would move the due day.
- Proved: the form's checks pass exactly when there's a weekday, 1 to 4 weeks and a start, and the set days are either unchanged or start from today to 365 days ahead. Its next three are the earliest three from today on, whether or not they're settled.

The message after logging the chore gives its due day. A line earns, is owed, counts as a turn and brings up follow-ons by the day it was done, even if it settles nothing new.

Changing the weekdays or the weeks doesn't move the start, so one that has passed has to be chosen again. Lines that are already logged count toward the new set days. The chore keeps its days between, whatever was typed there before it was saved with set days. Switching back goes by those, and forgets the set days.

While the chore is a follow-on, its set days are kept, but aren't shown or used. Setup shows them again once nothing leads to it, and its cards do once the last that was waiting is settled.

Which dates a pattern falls on is only tested, since the proofs share the code's sums for weekdays and weeks. So are the wording, that the forms make those checks, and that a chore keeps whichever of its set days and days between isn't shown.

### Offers and ruts

- Proved: jobs are only offered to those who are home. If anyone is, each job goes to someone with the lowest balance, with the offers further up the list counted as carried.

The page notices when one person always gets a room or a chore, which is a *rut*. They have to live here still, and days when fewer than two were home don't count.

- Proved: someone is in a room's rut if they worked on all but one of its last six days of work, on at least four, and on over twice as many as anyone else. A room with no chore in use has no rut.
- Proved: someone is in a chore's rut if it's in use, and they did it on all of the last six days on which it was done, and on over twice as many as anyone else. Fewer than six aren't enough. That notice is left out while they have the one for its whole room.
- Proved: the days that are looked at are those last six, each with just the people who worked in that room or did that chore. Every rut that's found meets its rule, and none is missed. Notices go by room, with the room's own first, and then its chores in the order they were added.
- Proved: a rut doesn't overrule the points, but it settles a tie, so someone in a room's rut is only offered its jobs if nobody ties with them. The swap that the page then suggests is with whoever has the lowest balance of the others at home, if there are any.

Fair share still shows the past turns of a room with no chore in use. Changing a chore's room moves its past turns there too. It's only tested that a chore's rut changes no offer and no hint to swap.

### Changing the household

There can be more or fewer than four housemates, but the last can't move out. The six rooms are fixed, since each has a drawing.

- Proved: logging a chore, removing a line, and adding or changing a chore or a person each alter nothing else. So changing a chore's points or follow-ons doesn't change what's already logged.
- Proved: the rules refuse to log, add or change exactly when a name is taken, a doer is named twice, a link would break the rule above or an id is unknown, when the change edits a retired chore or someone who has moved out, or when a line would take the line counter to the largest Int. A refusal changes nothing. The page also refuses the changes that are described under Saving.
- Proved, on Stet's experimental model of a page: it takes a yes to retire a chore, move someone out or remove a trip by its bin, and no edit retires a chore. Replacing the household takes a yes too, unless the page finds nothing saved.

**I'm back** doesn't ask, though on a trip's first day it removes the whole trip. It's only tested that the right question is shown and its answer passed on, that the page finds what's saved, that it asks before removing a line, and which names count as the same.

Any line can be changed or removed, however old it is, even if it was skipped or its chore is retired. But one that's over six days old, or whose chore is retired, can't be logged again.

- Proved: the Change form lists just those who live here now, and anyone else who lived here on the line's day or is on it. The day that someone moved out doesn't count as one when they lived here.
- Proved: the line goes to just those on that list who are ticked, or is skipped if there are none. It keeps its chore, its day, its place and the points that it was first logged with, and nothing else in the household changes. The rules refuse it exactly when the line has changed or gone since the form was opened, or a doer is unknown or named twice, and then nothing changes.
- Proved: a line that becomes skipped leads to nothing. One that stops being skipped brings up, from its own day, the follow-ons that its chore has now, even if that's retired. Any other keeps those that it had, and leaves the same ones waiting.
- Proved: saving a line with its own doers ticked is accepted and changes nothing, not even who has the odd hundredths.
- Proved: removing a line takes it out whatever its doers have become.

So an Undo removes the line as it now is, and so does a yes after another tab has changed its names. It's only tested that the form opens with the doers ticked, that Cancel changes nothing, and that the screens follow at once. So are its wording, and that saving it unchanged doesn't store the untouched example.

### Saving

**A tap that's thanked is saved, while storage has room.** A change that can't be saved is still thanked, stays in its tab, and is saved with that tab's next one. Meanwhile there's a warning at the top of the page, which may be scrolled out of sight.

**With two tabs, a form only acts on the household that it was opened on.**
- When one replaces the household, the other's forms, questions and Undo go. A tab that missed that has its next change refused.
- A Save is refused if its chore, name or line has changed or gone since the form was opened. One that was changed and then changed back counts as unchanged. **more** isn't refused if its chore has been changed or retired, and logs it as it now is.
- A replacement is refused if its tab has missed anything at all. A backup has what its tab missed.
- If one tab saves while the other has changes that it couldn't save, those are lost. That tab then shows what was saved, drops its warning, and has a message about the loss until that's dismissed. Its Undo and its questions go, and so do its forms if a chore or a person was lost or renamed. If it finds the storage cleared instead, it saves its own household there. If it finds something that can't be read, it refuses changes, and has to be reloaded to replace that.
- The browser has no lock, so of two tabs that save within a few milliseconds, one may lose its change, even a tap that was thanked.

**What can't be read is kept.** The page says so, shows the example and refuses changes to it, until someone agrees to replace the household. Meanwhile a backup is the saved text as it is. A household can't be read unless its people and chores are numbered in order, each line's chore and doers exist, the line counter is below the largest Int, and each value is in range, which is checked on every read. A backup that has no people, or an impossible count of lines, isn't restored.

**Lesser faults are mended,** without a word, as a household or a backup is read. It loses any link that goes to no chore, or that closes a circle with those of earlier chores. Someone who's named twice in a line counts once, and if the lines' ids repeat or are out of order, they're numbered afresh.
- Proved: mending keeps every person, chore and line, and each line's follow-ons among the chores that exist. It changes none of them in a household that has no such fault.

Everything else about saving is only tested, including that mending drops no more links than that, and that what's written reads back.

### The screens

All of this section is only tested.

**A touch logs the chore and the name that it landed on, or nothing,** whatever moves the list while the finger is down. So does a mouse, and **more** opens in the same way. After a tap on a name, buttons ignore a double tap for 0.35 seconds. The list holds still for 1.2 seconds, and then for as long as a finger is on a card's button. For 0.3 seconds after it moves on, a new touch does nothing on a card that has moved on the screen, or was just tapped.

**While the list holds still, no card moves on the screen.** The notices, the caption under the house, the tiles' jobs, the date and the filter all wait for it to move on, and so does what another tab has changed. Balances and the drawings of the rooms don't wait, and a warning that a save failed lies over the top of the page until then. The list lets go at once if the household is replaced. This is tested at four sizes.

**The Log's search finds a line by any word that its When shows,** such as Today or Wed, and that follows the date past midnight. A month and a day, side by side in the order that When writes them, find just the lines of that date, in any year, even those shown as Today or Yesterday. The month may be spelled out. Other words narrow that further, and capitals don't matter. This is tested in American and British English.

**The page follows the date,** within a minute of midnight and when the tablet wakes. Waking is only tested as a hidden tab that's shown again, which sends both `visibilitychange` and `focus`.

**On a tablet, upright or not, To do is beside the house and its notices,** so they don't push it down. Upright at 768 by 1024, at least ten lines of the Log fit without scrolling, and a tile shows any of the usual chores in full. But a long name can be cut off, and several on each line can leave the Log with under ten. Under 720 pixels wide, the Log's lines are cards.

## The code

`stet test` runs the tests, some of them in Chromium, and `stet prove` proves the claims. These paths are under site/src.

- rules/ has the rules and their proofs. A household's changes are in rules/household/.
- state.stet has the saved household, and a function for each change that a screen makes. A new one calls `change_house`, which refuses a stale tab. saving.stet does the saving, and recovers when that fails.
- clock.stet follows the date, and lists.stet works out the jobs, ruts and offers.
- views/ has the screens, each beside its styles and tests. What's in or above Today's list draws from views/hold.stet, which holds it still.
- kitchen.tests has the page tests' helpers, and rules/fixtures.tests has their households. Tests that span the screens are beside kitchen.tests, and are named for their topics.

The project's saved/ folder records the layout of what's stored, and the code that mends it, so a change to either needs `stet accept`. A new field of `Household` also goes in `Stored`, in rules/household/reading.stet.

The page uses Stet's look, data_table, tabs, dialog, toasts, tooltips, MultiSelect, avatar, icons and uploads. It leaves out sortable, since pressure sets the order; tree_view, since a follow-on can have several triggers; menus and shortcuts, since every action is a button for a finger; and relative_time, since it counts in days. The weekdays are seven boxes to tick, since MultiSelect is for picking by typing. The bars and the house are drawn by hand.
