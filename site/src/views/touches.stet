// A browser gives a tap to whatever is under the finger when it lifts, and the list may have moved
// by then. So a card's button only acts if the touch landed on it too.
import page { Rect }
import ../rules/chores { ChoreId }
import ../rules/people { PersonId }
import ../state { Numbering }

// Nobody can react to a card's moving sooner than this.
const time_to_react = 300ms

// A tap's click comes a little after the finger lifts, if it comes at all.
const time_to_click = 300ms

// The second half of a double tap comes within this long of the first.
const time_to_tap_again = 350ms

// One of a card's buttons, by what it would log. "More" has no person.
pub data Aim { numbering: Numbering, chore: ChoreId, person: PersonId? }

var landed_on: Aim? = none

// Just after the list has moved on, this has where each card was before, by its element's id.
var last_seen: Map<HtmlName, Rect>? = none

pub var ignores_taps = false

pub live is_finger_down = @landed_on is not none

fn place_of(card: Str) -> Rect? { page.rect(page.id_selector(card)) }

pub action land(card: HtmlName, aim: Aim) {
  restart if running

  has_just_moved = @last_seen is some(places) and places.get(card) != place_of(card)
  @landed_on = if has_just_moved { none } else { aim }
  await Window.wait_for(["pointerup", "pointercancel", "blur"])
  await race(() => await sleep(time_to_click), () => await Window.wait_for(["pointerdown"]))
  @landed_on = none
}

// A click that comes from a key has no touch behind it.
pub fn was_aimed_at(click: PointerEvent, aim: Aim) -> Bool {
  click.click_count == 0 or @landed_on == aim
}

// Call this just before the list moves on. Any card that isn't among these will count as moved.
pub action note_places(cards: List<HtmlName>) {
  restart if running

  var places = Map<HtmlName, Rect>()
  for card in cards {
    if place_of(card) is some(place) { places[card] = place }
  }

  @last_seen = places
  await next_draw()
  await sleep(time_to_react)
  @last_seen = none
}

// The second half of a double tap could land on Undo, which may appear under the finger.
pub action ignore_a_double_tap() {
  restart if running

  @ignores_taps = true
  await sleep(time_to_tap_again)
  @ignores_taps = false
}
