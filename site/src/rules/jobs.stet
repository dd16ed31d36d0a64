// A job is one occasion to do a chore. It grows more pressing with each day that it's left.
import ./calendar { Day, earliest_day, latest_day }
import ./chores { Chore, ChoreId, Room }

// The pressure of a job on the day that it falls due.
pub const due_pressure = 1000

pub type DueDay = Int where earliest_day <= it <= latest_day + 365

pub data Job {
  chore: Chore,
  due: DueDay,
  trigger: ChoreId? = none,  // For a follow-on, this is the chore that led to it.
}

// A follow-on can be done as soon as its trigger has been, though it isn't late until its interval
// has passed.
pub fn Job.is_ready(self, today: Day) -> Bool {
  claim if @trigger is none { result == (today >= @due) } else { result }

  @due <= today or @trigger is not none
}

// Pressure is measured against the chore's own interval, so dishes that are a day late come before
// an oven that's a day late.
pub fn Job.pressure(self, today: Day) -> Int {
  claim (result >= due_pressure) == (today >= @due)

  // It's the days since the job's interval began, in whole thousandths of that interval.
  spec began = @due - @chore.interval
  claim if today < began { result == 0 } else { result == (today - began) * 1000 / @chore.interval }

  elapsed = max(0, today - @due + @chore.interval)
  elapsed * due_pressure / @chore.interval
}

pub proof fn pressure_grows_every_day(job: Job, day: Day, later: Day) {
  require job.due - job.chore.interval <= day < later
  claim job.pressure(day) < job.pressure(later)
}

// These go from best to worst.
pub table Condition | label: Str {
  fresh             | "Fresh"
  due               | "Due"
  slipping          | "Slipping"
  neglected         | "Neglected"
}

pub fn Job.condition(self, today: Day) -> Condition {
  claim (result == :fresh) == not @is_ready(today)
  claim (result == :slipping) == (@due < today <= @due + @chore.interval)
  claim (result == :neglected) == (today > @due + @chore.interval)

  days_late = today - @due
  if not @is_ready(today) { return :fresh }
  if days_late <= 0 { return :due }
  if days_late <= @chore.interval { :slipping } else { :neglected }
}

// A room is as bad as its worst job, so that several fresh ones can't hide one that's late.
pub fn room_condition(jobs: [Job], room: Room, today: Day) -> Condition {
  claim (result is :slipping | :neglected)
    == jobs.any(job => job.chore.room == room and job.due < today)
  claim (result == :neglected)
    == jobs.any(job => job.chore.room == room and job.due + job.chore.interval < today)
  claim (result == :fresh) == not jobs.any(job => job.chore.room == room and job.is_ready(today))

  var worst = Condition.fresh
  for job in jobs {
    condition = job.condition(today)
    if job.chore.room == room and Int(condition) > Int(worst) { worst = condition }
  }

  worst
}
