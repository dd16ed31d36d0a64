// Suggests who takes what next.
import ./calendar { Day }
import ./fairness { standing }
import ./household { Household }
import ./jobs { Job }
import ./people { PersonId }
import ./points { Hundredths, one_point }
import ./ruts { Rut }

// `to` is none if nobody is home.
pub data Offer { job: Job, to: PersonId? }

pub data Candidate { id: PersonId, balance: Hundredths }

// Those who can be offered a job today.
pub fn candidates(house: Household, today: Day) -> List<Candidate> {
  claim result.size == house.people.count(person => person.is_home(today))
  claim every one in result {
    house.people.any(person => person.id == one.id and person.is_home(today))
  }

  // Each of them is there, with their own balance.
  claim every person in house.people {
    spec theirs = standing(house.people, house.log, person, today)
    if person.is_home(today) {
      any one in result {
        one.id == person.id and one.balance == theirs.carried - theirs.share
      }
    }
  }

  house.people.filter(person => person.is_home(today)).map(person => Candidate {
    id: person.id,
    balance: standing(house.people, house.log, person, today).balance(),
  })
}

// Where someone would stand if they took all that they've been offered.
fn load(candidate: Candidate, offers: [Offer]) -> Hundredths {
  spec theirs = offers.filter(offer => offer.to == candidate.id)
  claim result == candidate.balance + 100 * theirs.sum(offer => Int(offer.job.chore.effort))

  offered =
    offers.sum(offer => if offer.to == candidate.id { Int(offer.job.chore.effort) } else { 0 })
  candidate.balance + offered * one_point
}

// Offers each job in turn to whoever has carried the least. Earlier offers count as carried, so
// that one person isn't handed the whole list. A tie goes to someone who isn't in a rut in that
// whole room.
pub fn deal(jobs: [Job], among: [Candidate], ruts: [Rut]) -> List<Offer> {
  claim result.map(offer => offer.job) == jobs
  claim every i in 0..result.size { has_carried_least(result[i].to, among, result[..i]) }
  claim every i in 0..result.size {
    spares_a_rut(result[i].to, jobs[i], among, result[..i], ruts)
  }

  var offers = List<Offer>()
  for job in jobs {
    to = next_in_line(job, among, offers, ruts)
    offers.push(Offer { job, to })
  }

  offers
}

fn next_in_line(job: Job, among: [Candidate], earlier: [Offer], ruts: [Rut]) -> PersonId? {
  claim has_carried_least(result, among, earlier)
  claim spares_a_rut(result, job, among, earlier, ruts)

  stuck = ruts.first_where(rut => rut.duty == :room(job.chore.room))?.person
  among.min_by(one => (load(one, earlier), stuck == one.id))?.id
}

spec fn has_carried_least(chosen: PersonId?, among: [Candidate], earlier: [Offer]) -> Bool {
  id = chosen else return among.is_empty()
  any one in among {
    one.id == id and every other in among { load(one, earlier) <= load(other, earlier) }
  }
}

// Someone only gets their rut's room again if they're strictly behind everyone else.
spec fn spares_a_rut(
  chosen: PersonId?,
  job: Job,
  among: [Candidate],
  earlier: [Offer],
  ruts: [Rut],
) -> Bool {
  rut = ruts.first_where(it => it.duty == :room(job.chore.room)) else return true
  chosen != rut.person or any one in among {
    one.id == rut.person and every other in among {
      other.id == one.id or load(one, earlier) < load(other, earlier)
    }
  }
}

// Who to ask for a swap, to get someone out of a rut.
pub fn relief_for(rut: Rut, among: [Candidate]) -> PersonId? {
  spec others = among.filter(one => one.id != rut.person)
  claim (result is none) == others.is_empty()
  claim if result is some(id) {
    any one in others {
      one.id == id and every other in others { one.balance <= other.balance }
    }
  }

  among.filter(one => one.id != rut.person).min_by(one => one.balance)?.id
}
