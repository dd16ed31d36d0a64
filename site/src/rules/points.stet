// Points, and how they're divided among people.
import ./people { PersonId }

// Points are counted in whole hundredths, so that no sum of them is ever rounded.
pub type Hundredths = Int

pub const one_point = 100

pub data Part { key person: PersonId, amount: Hundredths }

// Divides `whole` as evenly as it will go. `turn` decides who gets the odd hundredths, so that a
// caller can pass them round.
pub fn divide(whole: Hundredths, among: [PersonId], turn: Int) -> List<Part> {
  require whole >= 0
  claim if not among.is_empty() { result.sum(part => part.amount) == whole }
  claim result.size == among.size
  claim every i in 0..result.size { result[i].person == among[i] }
  claim every part in result { whole / among.size <= part.amount <= whole / among.size + 1 }

  if among.is_empty() { return [] }

  count = among.size
  (even, odd) = (whole / count, whole % count)
  start = turn.floor_mod(count)
  var parts = List<Part>(), carry: Int = start
  for done, person in among {
    invariant 0 <= carry < count
    invariant parts.sum(part => part.amount) * count + carry == whole * done + start

    carry += odd
    if carry >= count {
      carry -= count
      parts.push(Part { person, amount: even + 1 })
    } else {
      parts.push(Part { person, amount: even })
    }
  }

  parts
}

pub fn amount_for(parts: [Part], person: PersonId) -> Hundredths {
  claim result == parts.filter(part => part.person == person).sum(part => part.amount)

  parts.sum(part => if part.person == person { part.amount } else { 0 })
}
