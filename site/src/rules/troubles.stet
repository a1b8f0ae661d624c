// What advice can be asked to ease.
import ./forecast { Forecast, Track }
import ./problems { Problem }
import ./wear { DaysOut, Level }

// A `Problem` is a line of the planner's list, and may be a slip that only the planner can put
// right, such as an unknown code. A `Trouble` is what a swap or an early inspection can be aimed
// at, so it has only three kinds, and says only where and when.
pub type Trouble =
  | overfull(night: Size)
  | overrun(train: Size, day: Size)
  | clash(train: Size, day: Size)

pub fn trouble_in(problem: Problem) -> Trouble? {
  match problem {
    :overfull(night) => :overfull(night)
    :train(index, day, :overrun(_, _)) => :overrun(index, day)
    :train(index, day, :clash(_)) => :clash(index, day)
    else => none
  }
}

// A train's inspections this month that take a road on the overfull night, or that hold it on the
// day of the clash, each with its first night.
pub fn Trouble.inspections(self, track: Track, days_out: DaysOut) -> List<(Size, Level)> {
  var found = List<(Size, Level)>()
  for first, day in track.days {
    level = day.inspection else continue
    is_cause = match self {
      :overfull(night) => first <= night <= first + days_out.at(level)
      :clash(_, held) => first <= held < first + days_out.at(level)
      :overrun(_, _) => false
    }

    if is_cause { found.push((first, level)) }
  }

  found
}

// Everything that there may be advice for: the days past a limit, then the clashes, and then the
// overfull nights. `problems` lists a train that stays past a limit only on the first day. This has
// each of those days, since a swap may mend a later one though nothing mends the first.
pub fn troubles(outlook: Forecast) -> List<Trouble> {
  claim every day in 0..outlook.plan.days() {
    lists_overruns(result, day, outlook.tracks.size, outlook)
  }

  claim every day in 0..outlook.plan.days() {
    lists_clashes(result, day, outlook.tracks.size, outlook)
  }

  claim every night, load in outlook.load {
    if load > outlook.plan.roads { result.has(:overfull(night)) }
  }

  plan = outlook.plan
  var found = List<Trouble>()
  for day in 0..plan.days() {
    for train, track in outlook.tracks {
      // The earlier days' overruns are all listed, and so are today's up to this train.
      invariant every done in 0..day { lists_overruns(found, done, outlook.tracks.size, outlook) }
      invariant lists_overruns(found, day, train, outlook)

      if track.days[day].overrun(plan.limits) is not none { found.push(:overrun(train, day)) }
    }
  }

  for day in 0..plan.days() {
    for train, track in outlook.tracks {
      // The earlier days' clashes are all listed, and so are today's up to this train.
      invariant every done in 0..day { lists_clashes(found, done, outlook.tracks.size, outlook) }
      invariant lists_clashes(found, day, train, outlook)

      if track.has_clash(day) { found.push(:clash(train, day)) }
    }
  }

  for night, load in outlook.load {
    if load > plan.roads { found.push(:overfull(night)) }
  }

  found
}

// Whether `listed` has each of the first `trains` trains that's past a limit on this day.
spec fn lists_overruns(listed: [Trouble], day: Size, trains: Int, outlook: Forecast) -> Bool {
  every train, track in outlook.tracks {
    if train < trains
        and day < track.days.size
        and track.days[day].overrun(outlook.plan.limits) is not none {
      listed.has(:overrun(train, day))
    }
  }
}

spec fn lists_clashes(listed: [Trouble], day: Size, trains: Int, outlook: Forecast) -> Bool {
  every train, track in outlook.tracks {
    if train < trains and track.has_clash(day) { listed.has(:clash(train, day)) }
  }
}
