// After a tap the list holds still for a moment. Otherwise the next job would slide under the
// finger, and a double tap would log that too. Whatever takes up room in or above the list has to
// be drawn from here, and not from `state`, `lists` or `clock`, or it could push the cards about.
import ../clock
import ../lists { NoticedRut }
import ../rules/calendar { Day }
import ../rules/chores { Chore }
import ../rules/offers { Offer }
import ../rules/people { Person }
import ../state
import ./filter { Filter }
import ./touches

const hold_time = 1200ms

// To hold one more thing, give one of these two records a field for it. They're apart so that the
// other screens, which show the first, don't have to work out the second.
pub data PageTop { today: Day, has_save_failed: Bool }

pub data JobList {
  residents: List<Person>,
  chores: List<Chore>,
  suggestions: List<Offer>,
  noticed_ruts: List<NoticedRut>,
}

// Things as they were before the first of the taps, and who has tapped each card since.
pub data Held {
  top: PageTop,
  list: JobList,
  chosen: Filter,
  thanked: Map<HtmlName, Person> = Map(),
}

var held: Held? = none

pub live top = @held?.top
  else PageTop { today: clock.today, has_save_failed: state.has_save_failed }

pub live list = @held?.list else JobList {
  residents: state.house.residents(),
  chores: state.house.chores,
  suggestions: lists.suggestions,
  noticed_ruts: lists.noticed_ruts,
}

pub live card_ids = List.filled_by(@list.suggestions.size, at => card_id(@list.suggestions, at))

// A card keeps the focus as the list moves. A follow-on can have several, so those are numbered.
fn card_id(listed: [Offer], at: Size) -> HtmlName {
  id = listed[at].job.chore.id
  "job-{Int(id)}-{listed[..at].count(offer => offer.job.chore.id == id)}"
}

pub fn shown_filter(chosen: Filter) -> Filter { @held?.chosen else chosen }

pub fn thanked_on(card: HtmlName) -> Person? { @held?.thanked.get(card) }

pub fn as_shown(chosen: Filter) -> Held { @held else Held { top: @top, list: @list, chosen } }

pub action keep_still(shown: Held) {
  restart if running

  @held = shown
  await sleep(hold_time)
  await until not touches.is_finger_down

  // The next card of a chore that was tapped takes over its id, though that card has moved.
  touches.note_places(@card_ids.filter(id => not shown.thanked.has(id)))
  @held = none
}

task drop_a_replaced_list {
  restart on state.numbering(:people_and_chores), state.is_unreadable

  @held = none
}
