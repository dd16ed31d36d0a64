// What the screens work out from the household, as it now is.
import ./clock
import ./rules/agenda { all_jobs }
import ./rules/chores { ChoreId }
import ./rules/fairness { Standing }
import ./rules/jobs { Job }
import ./rules/offers { Offer, candidates, deal }
import ./rules/people { Person }
import ./rules/ruts { all_ruts }
import ./state

pub live jobs = all_jobs(state.house, clock.today)
pub live noticed_ruts = all_ruts(state.house, clock.today)
pub live people_home = candidates(state.house, clock.today)
pub live suggestions: List<Offer> = deal(@jobs, @people_home, @noticed_ruts)

// Every job is growing more pressing, unless it's waiting for a set day's interval to begin. This
// can't be proved, since a clock can be set back, and a backup can come from one that was ahead.
tested claim @jobs.all(
  job => job.set_days() is not none or job.due <= clock.today + job.chore.interval
)

pub fn standing(person: Person) -> Standing {
  fairness.standing(state.house.people, state.house.log, person, clock.today)
}

// This is none unless the chore is now listed by its set days.
pub fn job_on_set_days(chore: ChoreId) -> Job? {
  @jobs.first_where(job => job.chore.id == chore and job.set_days() is not none)
}
