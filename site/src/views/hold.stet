// After a tap the list holds still for a moment. Otherwise the next job would slide under the
// finger, and a double tap would log that too. Whatever takes up room in or above the list has to
// be drawn from here, and not from `state`, or it could push the cards about meanwhile.
import ../clock
import ../finishing
import ../lists { NoticedRut }
import ../rules/calendar { Day }
import ../rules/household { Household }
import ../rules/offers { Offer }
import ../rules/people { Person }
import ../state
import ./filter { Filter }
import ./touches

// Things as they were before the first of the taps, and who has tapped each card since.
data Held {
  house: Household,
  today: Day,
  suggestions: List<Offer>,
  noticed_ruts: List<NoticedRut>,
  has_save_failed: Bool,
  chosen: Filter,
  thanked: Map<HtmlName, Person> = Map(),
}

var held: Held? = none

// The second half of a double tap could still land on Undo, which may appear under the finger.
pub var ignores_taps = false

pub live house = @held?.house else state.house
pub live today = @held?.today else clock.today
pub live suggestions = @held?.suggestions else lists.suggestions
pub live noticed_ruts = @held?.noticed_ruts else lists.noticed_ruts
pub live has_save_failed = @held?.has_save_failed else state.has_save_failed

pub live card_ids = List.filled_by(@suggestions.size, at => card_id(@suggestions, at))

// A card keeps the focus as the list moves. A follow-on can have several, so those are numbered.
fn card_id(listed: [Offer], at: Size) -> HtmlName {
  id = listed[at].job.chore.id
  "job-{Int(id)}-{listed[..at].count(offer => offer.job.chore.id == id)}"
}

pub fn shown_filter(chosen: Filter) -> Filter { @held?.chosen else chosen }

pub fn thanked_on(card: HtmlName) -> Person? { @held?.thanked.get(card) }

pub action tap(card: HtmlName, offer: Offer, person: Person, chosen: Filter) {
  restart if running

  var still = @held else Held {
    house: state.house,
    today: clock.today,
    suggestions: lists.suggestions,
    noticed_ruts: lists.noticed_ruts,
    has_save_failed: state.has_save_failed,
    chosen,
  }

  is_logged = finishing.finish(offer.job.chore, [person.id], clock.today)
  if is_logged { still.thanked[card] = person }
  @held = still
  @ignores_taps = true
  await sleep(350ms)
  @ignores_taps = false
  await sleep(850ms)
  await until not touches.is_finger_down

  // The next card of a chore that was tapped takes over its id, though that card has moved.
  touches.note_places(@card_ids.filter(id => not still.thanked.has(id)))
  @held = none
}

task drop_a_replaced_list {
  restart on state.numbering(:people_and_chores), state.is_unreadable

  @held = none
}
