// What the screens work out from the household, as it now is.
import ./clock
import ./rules/agenda { all_jobs }
import ./rules/chores { ChoreId }
import ./rules/fairness { Standing }
import ./rules/jobs { Job }
import ./rules/offers { Offer, candidates, deal, relief_for }
import ./rules/people { Person }
import ./rules/ruts { Rut, all_ruts }
import ./state

pub live jobs = all_jobs(state.house, clock.today)
live ruts = all_ruts(state.house, clock.today)
live people_home = candidates(state.house, clock.today)
pub live suggestions: List<Offer> = deal(@jobs, @people_home, @ruts)
pub live noticed_ruts = @ruts.map(rut => with_names(rut))

// Every job is growing more pressing, unless it's waiting for a set day's interval to begin. This
// can't be proved, since a clock can be set back, and a backup can come from one that was ahead.
tested claim @jobs.all(
  job => job.set_days() is not none or job.due <= clock.today + job.chore.interval
)

// A rut with the words for it. Only this file can make one, so its parts are all from one moment.
pub type NoticedRut {
  pub readonly rut: Rut,
  pub readonly person_name: Text,
  pub readonly duty_name: Text,
  pub readonly relief_name: Text?,  // This is none if nobody else is home.
}

fn with_names(rut: Rut) -> NoticedRut {
  NoticedRut {
    rut,
    person_name: state.house.person(rut.person).name,
    duty_name: match rut.duty {
      :room(room) => room.in_a_sentence
      :chore(id) => "“{state.house.chore(id).name}”"
    },
    relief_name: relief_for(rut, @people_home).map(id => "{state.house.person(id).name}"),
  }
}

pub fn standing(person: Person) -> Standing {
  fairness.standing(state.house.people, state.house.log, person, clock.today)
}

// This is none unless the chore is now listed by its set days.
pub fn job_on_set_days(chore: ChoreId) -> Job? {
  @jobs.first_where(job => job.chore.id == chore and job.set_days() is not none)
}
