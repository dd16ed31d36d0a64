// A job is one occasion to do a chore. It grows more pressing with each day that it's left.
import ./calendar { Day, earliest_day, latest_day }
import ./chores { Chore, ChoreId, Interval, Room }
import ./set_days { SetDays }

// The pressure of a job on the day that it falls due.
pub const due_pressure = 1000

pub type DueDay = Int where earliest_day <= it <= latest_day + 365

pub data Job {
  chore: Chore,
  due: DueDay,
  trigger: ChoreId? = none,  // For a follow-on, this is the chore that led to it.
}

// A follow-on doesn't use its chore's set days.
pub fn Job.set_days(self) -> SetDays? {
  if @trigger is none { @chore.set_days } else { none }
}

// With set days, it runs from the one before the due day.
pub fn Job.interval(self) -> Interval {
  claim if @trigger is none and @chore.set_days is some(days) {
    days.falls_on(@due - result) and every day in @due - result + 1..@due { not days.falls_on(day) }
  } else {
    result == @chore.interval
  }

  days = @set_days() else return @chore.interval
  @due - days.up_to(@due - 1)
}

// The bins have to go out on bin day, whatever else is pressing.
pub fn Job.comes_first(self, today: Day) -> Bool {
  claim result
    == (@trigger is none and @due <= today and @chore.set_days is some(days) and days.has(today))

  days = @set_days() else return false
  @due <= today and days.has(today)
}

// A follow-on can be done as soon as its trigger has been, though it isn't late until its interval
// has passed.
pub fn Job.is_ready(self, today: Day) -> Bool {
  claim if @trigger is none { result == (today >= @due) } else { result }

  @due <= today or @trigger is not none
}

// Pressure is measured against the job's own interval, so dishes that are a day late come before
// an oven that's a day late.
pub fn Job.pressure(self, today: Day) -> Int {
  claim (result >= due_pressure) == (today >= @due)

  // It's the days since the job's interval began, in whole thousandths of that interval.
  spec began = @due - @interval()
  claim if today < began { result == 0 } else { result == (today - began) * 1000 / @interval() }

  interval = @interval()
  elapsed = max(0, today - @due + interval)
  elapsed * due_pressure / interval
}

pub proof fn pressure_grows_every_day(job: Job, day: Day, later: Day) {
  require job.due - job.interval() <= day < later
  claim job.pressure(day) < job.pressure(later)
}

// These go from best to worst.
pub table Condition | label: Str {
  fresh             | "Fresh"
  due               | "Due"
  slipping          | "Slipping"
  neglected         | "Neglected"
}

pub fn Job.condition(self, today: Day) -> Condition {
  claim (result == :fresh) == not @is_ready(today)
  claim (result == :slipping) == (@due < today <= @due + @interval())
  claim (result == :neglected) == (today > @due + @interval())

  days_late = today - @due
  if not @is_ready(today) { return :fresh }
  if days_late <= 0 { return :due }
  if days_late <= @interval() { :slipping } else { :neglected }
}

// A room is as bad as its worst job, so that several fresh ones can't hide one that's late.
pub fn room_condition(jobs: [Job], room: Room, today: Day) -> Condition {
  claim (result is :slipping | :neglected)
    == jobs.any(job => job.chore.room == room and job.due < today)
  claim (result == :neglected)
    == jobs.any(job => job.chore.room == room and job.due + job.interval() < today)
  claim (result == :fresh) == not jobs.any(job => job.chore.room == room and job.is_ready(today))

  var worst = Condition.fresh
  for job in jobs {
    condition = job.condition(today)
    if job.chore.room == room and Int(condition) > Int(worst) { worst = condition }
  }

  worst
}
