// A train's time in the depot, while its inspections are under way.
import ./wear { DaysOut, Level, max_days_out, resets }

pub type Nights = Int where 0 <= it <= max_days_out + 1

// For how many more nights, tonight included, the work of each level takes a road. A heavy
// inspection does the lighter ones' work too, so a lighter level's nights are never the fewer.
pub data Stay { a: Nights = 0, b: Nights = 0, c: Nights = 0 } where c <= b and b <= a

pub fn Stay.nights(self, level: Level) -> Nights {
  match level {
    :a => @a
    :b => @b
    :c => @c
  }
}

// An inspection may begin during a stay, which then lasts until both are over.
pub fn Stay.beginning(self, inspection: Level?, days_out: DaysOut) -> Stay {
  claim every level: Level {
    result.nights(level)
      == if inspection is some(begun) and resets(inspection, level) {
        max(@nights(level), days_out.at(begun) + 1)
      } else {
        @nights(level)
      }
  }

  level = inspection else return self
  nights = days_out.at(level) + 1
  Stay {
    a: max(@a, nights),
    b: if level.includes(:b) { max(@b, nights) } else { @b },
    c: if level.includes(:c) { max(@c, nights) } else { @c },
  }
}

pub fn Stay.next_night(self) -> Stay {
  claim every level: Level { result.nights(level) == max(0, @nights(level) - 1) }

  Stay { a: max(0, @a - 1), b: max(0, @b - 1), c: max(0, @c - 1) }
}

pub fn Stay.takes_road(self) -> Bool { @a > 0 }

// Whether the train is held on the day after tonight. A day is held if the work takes a road on the
// nights before and after it, so more than one night has to be left. `a` stands for every level,
// since each includes an A.
pub spec fn Stay.holds_train(self) -> Bool { @a > 1 }

// On how many days, from the one after tonight, the train is held for this level or a heavier one.
pub fn Stay.held_days(self, level: Level) -> Size { max(0, @nights(level) - 1) }

// The heaviest level that holds the train on the day after tonight.
pub fn Stay.held_for(self) -> Level? {
  claim every level: Level { resets(result, level) == (@nights(level) > 1) }

  if @c > 1 { return :c }
  if @b > 1 { return :b }
  if @a > 1 { :a } else { none }
}
