# Who Did the Chores

A chore log for the tablet in a shared kitchen. Chores grow more pressing as they're left, a drawing of the house gathers dust where they are, and the next one is offered to whoever has carried the least.

It's written in Stet, whose pages are experimental, and has only been tried in Chromium. It needs Node 22.15 or later to build. It has no server of its own, but its files need a host, since it doesn't open from a file. Any static host will do.

    stet run --watch    # serves the page, and prints its address
    stet test           # runs the tests, some of them in Chromium
    stet prove          # proves the claims
    stet release        # writes the site to site/dist

## Using it

A first visit shows an example household. **Set up your own** asks for your names.

- **Today.** Tap your name on a chore when it's done. **more** logs one that was shared, done up to six days ago, or skipped. **trips** says when you're away, and asks before it removes one. Tap a room or a person to see just their jobs.
- **Fair share** sets each person's effort against their share, and shows who gets which room.
- **Log** lists all that was done. A line's pencil, **Change**, corrects who did it, and its bin, **Remove**, takes it out. Any line can be changed or removed, but one that's over six days old, or whose chore is retired, can't be logged again.
- **Setup** changes the housemates and the chores, gives a chore days between or set days, and downloads or restores a backup.

Everything stays in this browser. Five years of the usual chores take about a tenth of its storage.

## The rules

The rules are in site/src/rules, and so are their proofs. That the screens pass them the right values and draw their answers is only tested, and so is saving in the browser. A proof says that an answer is right, and not that there always is one: indexes and sums are checked as the page runs, and nothing proves that a loop ends.

A *line* is one entry in the log, and a *job* is one card on Today. When washing leads to folding, each wash is a *trigger*, folding is its *follow-on*, and the line that does or skips that folding *settles* the trigger.

**Nobody builds up a debt for days spent away.** A chore is owed equally by those who were home that day, even a calendar chore that grew late during a trip. A line that settles a trigger is owed only by those who were also home on that trigger's day, and by nobody if there are none. Its doers earn the same, and it counts as recent by its own day. A person's balance is what they carried less what they owed, over their last 28 days *at home*. For someone who has had fewer, the days just before they moved in make up the 28. Work on those days earns its points, they owe nothing for them, and anything earlier doesn't count.

That has two limits. A follow-on's lines of one day, skips included, settle triggers in the order they were logged. In a chain, only a line's own trigger counts, and not what led to that. Shares follow the log and the trips as they now stand, so removing a line, or changing it to or from skipped, may change who owes a later follow-on.
- Proved: someone is home on just the days from moving in until moving out that no trip covers. Adding a trip adds just its days, and removing one leaves the others as they were given, even those that it touches or overlaps. Coming home ends the trips that have begun, and changes no earlier day. "Away through" is the last day before they're really back.
- Proved: a line is owed by just those who were home on its day and on its trigger's, in parts that differ by at most a hundredth. If anyone owes it, those add up to its value. Its trigger is the earliest one, from its day or before, that no earlier line has settled. Nothing that's logged for a later day changes that.
- Proved: a person's totals add up their parts of every line from the first of their 28 days until today, and of no other. Those are exactly 28, as above, for a newcomer too.
- Proved: the days of a trip leave the traveler's share as it was on its eve, and take away none of what they'd carried. A chore that was done or triggered on a day away adds nothing to their share, then or later. Their totals can still move during the trip, if a line from before it is logged late, changed or removed.
- Only tested: that every trip can be reached, and the six weeks of daily bars.

**A shared chore's points add up to exactly its value.** They're divided in hundredths, so 5 points for three is 1.66, 1.67 and 1.67.
- Proved: the parts go to those who did it, add up to its value, and differ by at most a hundredth. No line in the log names anyone twice.

**A follow-on chore appears once for each time its trigger was done.** It stays until it's done or skipped, and doesn't also come up by the calendar. A skipped trigger leads to nothing.

What's waiting goes by the days on which things were done, whatever order they were logged in. Doing or skipping a follow-on settles the earliest open trigger that's dated that day or before, whichever card was tapped. If there's none it settles nothing, and never a later day's. A line that's dated after today, by a wrong clock, neither brings one up nor settles one until its day comes.

The log has no times, so within one day triggers count as coming before their follow-ons. A fold in the morning, with nothing else waiting, settles a wash from that evening.
- Proved: logging a chore records its follow-ons, and skipping it records none. A follow-on is listed once for each trigger up to today that isn't settled, and the earliest are settled first, as above. Each card has its own trigger, and is due one interval after that.
- Proved: a chore that isn't a follow-on is listed exactly once, unless several are still waiting from when it was one. Then each of those is listed. A retired chore isn't listed.
- Proved: removing a line takes out just that line. Logging it again, with the same chore, day and follow-ons, leaves the same ones waiting since the same days. Doing or skipping one that's waiting, on any day since it came up, takes away the earliest of that chore and no other.
- Proved: the chores in use never lead round in a circle, and no chore or line leads to one that doesn't exist. A link is refused for no other reason.
- Only tested: the days that **more** offers.

**Chores grow more pressing.** Pressure is the time since a chore was last done or triggered, divided by its interval. A room is slipping once a job in it is late, and neglected once that's by more than a whole interval.
- Proved: a calendar chore with days between is due one interval after it was last done or skipped, up to today, or else on its first due day. A job's pressure is as above, in whole thousandths, and rises with each day that it's left once its interval has begun.
- Proved: a job is ready exactly when it's due or triggered. Those whose set day it is come first, then the others that are ready, and then the rest. Each group is in order of pressure. A room is slipping or neglected exactly as above, and fresh exactly when none of its jobs is ready.
- Only tested: that the interval of every job without set days has begun, so that none is due further off than that. A wrong clock or a restored backup can break this for a chore that has never been done.

**A chore can have set days,** in place of days between: one or more weekdays, every 1 to 4 weeks, and a start date. The first set day is the first chosen weekday on or after the start, and weeks, Monday to Sunday, are counted from that day's. New or changed set days must start from today to 365 days ahead. Doing the chore early, late or twice never moves them, and nor does a trip.

A line, done or skipped, counts for the next set day if that's at most two days off, and nearer than the latest one up to the line's own day. Otherwise it counts for that latest one. It settles that day and all before it. The chore is listed once, and is due on the earliest set day that isn't settled. Its interval runs from the set day before that. For these rules the pattern runs backward past its start, but the chore is never due there. On any of its set days, if it's due or late, it comes first in To do.

The message after logging it gives the due day, and **more** allows no skip that would leave that as it is. A line earns, is owed, counts as a turn and brings up follow-ons by the day it was done, even if it settles nothing new. While the chore is a follow-on, its set days are kept, but aren't shown or used. It keeps its days between too, and goes by those if it's switched back.
- Proved: by the calendar, a chore with set days is only ever due on one of them, and that's the earliest that no line up to today has settled. No set day is passed over unless the chore has a line from two days before it, or later. Logging or removing a line changes no chore, and so no set day.
- Proved: the first set day, the day that a line counts for, a job's interval and which jobs come first are as above. The check that **more** makes allows a skip exactly when that would move the due day.
- Proved: the form's checks pass exactly when there's a weekday, 1 to 4 weeks and a start, and the set days are either unchanged or start in range. Its next three are the earliest three from today on.
- Only tested: which dates a pattern falls on, since the proofs share the code's sums for weekdays and weeks. So are the wording, that the forms make those checks, and that a chore keeps whichever of its set days and days between isn't shown.

**The next chore is offered to whoever has carried the least.** That's the lowest balance, with the offers further up the list counted as carried.
- Proved: jobs are only offered to those who are home. If anyone is, each job goes to someone whose balance and earlier offers add up to the least.
- Proved: someone who always gets a room, as below, is only offered its jobs if nobody ties with them. The swap that's suggested is with whoever has the lowest balance of the others at home, if there are any.

**It notices when one person always gets a room.** That's a *rut*: they still live here, and worked on all but one of its last six days of work, on at least four, and on over twice as many as anyone else. Days when fewer than two were home don't count. A room with no chore in use has no rut, though Fair share still shows its past turns.

It also notices when a resident did one chore that's in use on all of the last six days on which it was done, and on over twice as many as anyone else. Days count as they do for rooms, and fewer than six aren't enough. That notice is left out while they have the one for its whole room, and it changes no offer and no hint to swap. Notices go by room, with the room's own first, and then its chores in the order they were added.
- Proved: the days that are looked at are those last six, each with just the people who worked in that room or did that chore. Every rut that's found meets its rule, none is missed, and they come in that order.
- Only tested: that a chore's rut changes no offer and no hint.

## Tapping a name

**A touch logs the chore and the name that it landed on, or nothing,** whatever moves the list while the finger is down. So does a mouse, and **more** opens in the same way. After a tap the list holds still for 1.2 seconds, and then for as long as a finger is on a card's button. For 0.3 seconds after it moves on, a new touch does nothing on a card that has moved on the screen, or was just tapped. This is only tested.

**While the list holds still, no card moves on the screen.** The notices, the caption under the house, the tiles' jobs, the date and the filter all wait for it to move on, and so does what another tab has changed. Balances and the drawings of the rooms don't wait, and a warning that a save failed lies over the top of the page until then. The list lets go at once if the household is replaced. This is only tested, at four sizes.

## Searching the Log

**A line is found by any word that its When shows,** such as Today or Wed, and that follows the date past midnight. A month and a day, side by side in the order that When writes them, find just the lines of that date, in any year, even those shown as Today or Yesterday. The month may be spelled out. Other words narrow that further, and capitals don't matter. This is only tested, in American and British English.

## Keeping the household

**A change does just what was asked.**
- Proved: logging a chore, and adding or changing a chore or a person, alters nothing else. The rules refuse each exactly when a name is taken, a doer is named twice, a link would break the rule above or an id is unknown, when it edits a retired chore or someone who has moved out, or when a line would take the line counter to the largest Int. A refusal changes nothing. The page also refuses the changes that are described below.
- Proved, on Stet's experimental model of a page: it takes a yes to retire a chore, move someone out or remove a trip by its bin, and no edit retires a chore. Replacing the household takes a yes too, unless the page finds nothing saved. **I'm back** doesn't ask, though on a trip's first day it removes the whole trip.
- Only tested: that the right question is shown and its answer passed on, that the page finds what's saved, the question before removing a line, and which names count as the same.

**Who did a line can be changed,** however old it is, even if it was skipped or its chore is retired. The form lists those who live here now, and anyone else who lived here on its day or is on it. The day that someone moved out doesn't count as one when they lived here. With nobody ticked, it's saved as skipped. The line keeps its chore, its day, its place and the points that its chore had when it was first logged. No other line is added, removed or changed, and a form that's saved as it was opened changes nothing. An Undo removes the line as it now is.

A line that becomes skipped leads to nothing. One that stops being skipped brings up its chore's follow-ons, from its own day. Any other keeps those that it had.
- Proved: the form lists just those people, and saves just the ones among them who are ticked. The line goes to them, keeps its chore, day, place and points, and has its follow-ons as above. Nothing else in the household changes. The rules refuse it exactly when the line has changed or gone since the form was opened, or a doer is unknown or named twice, and then nothing changes.
- Proved: saving a line with its own doers ticked is accepted and changes nothing, not even who has the odd hundredths. Unless a line goes to or from being skipped, the same follow-ons are left waiting. Removing a line takes it out whatever its doers have become.
- Only tested: that the form opens with the doers ticked, its wording, that Cancel changes nothing, and that the screens follow at once. So is that saving it unchanged doesn't store the untouched example.

**What was saved is mended rather than lost.** As a household or a backup is read, it loses any link that goes to no chore, or that closes a circle with those of earlier chores. Someone who's named twice in a line counts once, and if the lines' ids repeat or are out of order, they're numbered afresh. The page doesn't say that it has mended anything.
- Proved: mending keeps every person, chore and line, and each line's follow-ons among the chores that exist. It changes none of them in a household that has no such fault.
- Checked as it's read: that people and chores are numbered in order, that each line's chore and doers exist, that the line counter is below the largest Int, and that each value is in range. A household that fails this can't be read, and the page says so.
- Only tested: that mending drops no more links than that, and that what's written reads back.

**What can't be read is kept.** The page shows the example and refuses changes to it, until someone agrees to replace the household. Meanwhile a backup is the saved text as it is. A backup that has no people, or an impossible count of lines, isn't restored. This is only tested.

**A form only acts on the household that it was opened on.** When another tab replaces the household, the forms, questions and Undo for the old one go. A tab that missed the change has its next one refused. So is a Save if its chore, name or line has changed or gone since the form was opened, and a replacement if the tab has missed anything at all. A backup has what its tab missed. **more** isn't refused if its chore has been changed or retired, and logs it as it now is. This is only tested. The browser has no lock, so of two tabs that save within a few milliseconds, one may lose its change.

**While storage has room, a tap that's thanked is saved,** within that limit. A change that can't be saved is still thanked, stays in its tab, and is saved with that tab's next one. Meanwhile there's a warning at the top of the page, which may be scrolled out of sight. But if another tab saves first, all that the first hadn't saved is lost. It then shows what the other saved, drops its warning, and has a message about the loss until that's dismissed. Its Undo and its questions go, and so do its forms if a chore or a person was lost or renamed. If the storage has been cleared instead, it saves its own household there. If what's there can't be read, it refuses changes, and has to be reloaded to replace that. This is only tested.

**The page follows the date,** within a minute of midnight and when the tablet wakes. This is only tested, and waking only as a hidden tab that's shown again, which sends both `visibilitychange` and `focus`.

## Where the brief was silent

- A rut doesn't overrule the points. It settles a tie, and otherwise the page suggests a swap.
- Each person has their own 28 days, so after a trip the balances needn't add up to zero.
- A chore that's done on a day away still earns its points.
- Changing a chore's points or follow-ons doesn't change what's already logged. Changing its room moves its past turns there too.
- A skipped line has no follow-ons on record, so when it's changed to done it takes those that its chore has then, even if that's retired.
- A yes to removing a line removes it even if another tab has since changed its names.
- If different chores trigger the same follow-on on one day, the chore that was added first has its follow-on settled first.
- On any of a follow-on's cards, **more** offers those of the last six days on which doing it would take one off the list.
- A chore that has stopped being a follow-on keeps what was waiting. Once the last of those is settled, it's listed by the calendar again.
- Shortening the interval of a chore that has never been done brings it due within the new one.
- The form's next three set days begin with today, if that's one, whether or not they're settled.
- Changing the weekdays or the weeks doesn't move the start by itself, so one that has passed has to be chosen again. Lines that are already logged count toward the new set days.
- Switching to days between forgets the set days. Saving with set days ignores anything that was typed under days between.
- Once nothing leads to a chore, Setup shows its set days again. Its cards don't until the last that was waiting is settled.
- On a tablet, upright or not, To do is beside the house and its notices, so they don't push it down.
- A line that another tab has changed and then changed back counts as unchanged, as in the other forms.
- Upright at 768 by 1024, at least ten lines of the Log fit without scrolling, and a tile shows any of the usual chores in full. But a long name can be cut off, and several on each line can leave the Log with under ten. Under 720 pixels wide, the Log's lines are cards.
- The six rooms are fixed, since each has a drawing. There can be more or fewer than four housemates.

## The code

site/src/state.stet holds the saved household, and site/src/views has the screens, each beside its styles and tests. What's in or above Today's list draws from views/hold.stet, which holds it still. saved/ records the layout of what's stored, and the code that mends it, so a change to either needs `stet accept`. A new field of `Household` also goes in `Stored`.

The page uses Stet's look, data_table, tabs, dialog, toasts, tooltips, MultiSelect, avatar, icons and uploads. It leaves out sortable, since pressure sets the order; tree_view, since a follow-on can have several triggers; menus and shortcuts, since every action is a button for a finger; and relative_time, since it counts in days. The weekdays are seven boxes to tick, since MultiSelect is for picking by typing. The bars and the house are drawn by hand.
