// A made-up fleet on real Italian lines, for a first visit. A code's letter is where it ends.
import time { YearMonth }
import ./plan { Code, Duties, Duty, Place, Plan, Train, days_in, first_year, last_year }
import ./wear { Level, Limits, Usage, Wear }

const south: List<Code?> = ["R1", "N1", "M1", "R2", "M2"]
const north: List<Code?> = ["V1", "M3", "T1", "M4", none]

pub fn sample(wanted: YearMonth) -> Plan {
  // A device's clock may give a year that no plan can have.
  month = YearMonth { ..wanted, year: wanted.year.clamp(first_year, last_year) }
  duties = sample_duties()
  var trains = List<Train>()
  for index, wear in readings() {
    rotation = if index < south.size { south } else { north }
    codes = List.filled_by(days_in(month), day => rotation[(index + day) % rotation.size])
    start: Place = if codes[0] is some(code) { duties[code].from } else { "Milan" }
    bookings = List<Level?>.filled(codes.size, none)
    trains.push(Train { name: "HS{(index + 1).zero_pad(2)}", start, wear, codes, bookings })
  }

  limits = Limits {
    a: Usage { km: 8000, days: 10 },
    b: Usage { km: 32_000, days: 45 },
    c: Usage { km: 128_000, days: 180 },
  }

  Plan { month, depot: "Milan", roads: 2, limits, duties, trains }
}

fn sample_duties() -> Duties {
  var duties = Duties()
  duties["R1"] = Duty { from: "Milan", to: "Rome", km: 1710 }
  duties["N1"] = Duty { from: "Rome", to: "Naples", km: 1360 }
  duties["M1"] = Duty { from: "Naples", to: "Milan", km: 1230 }
  duties["R2"] = Duty { from: "Milan", to: "Rome", km: 890 }
  duties["M2"] = Duty { from: "Rome", to: "Milan", km: 870 }
  duties["V1"] = Duty { from: "Milan", to: "Venice", km: 1350 }
  duties["M3"] = Duty { from: "Venice", to: "Milan", km: 810 }
  duties["T1"] = Duty { from: "Milan", to: "Turin", km: 1050 }
  duties["M4"] = Duty { from: "Turin", to: "Milan", km: 750 }
  duties
}

// The distance and the days since each level's last inspection.
fn reading(a: (Size, Size), b: (Size, Size), c: (Size, Size)) -> Wear {
  Wear {
    a: Usage { km: a.0, days: a.1 },
    b: Usage { km: b.0, days: b.1 },
    c: Usage { km: c.0, days: c.1 },
  }
}

// These are chosen so that the month opens with an overrun and a few overfull nights to mend.
fn readings() -> List<Wear> {
  [
    reading((3530, 3), (18_540, 15), (110_880, 93)),
    reading((6240, 5), (21_600, 17), (52_270, 43)),
    reading((4830, 4), (12_230, 10), (12_230, 10)),
    reading((1130, 1), (8790, 7), (101_050, 85)),
    reading((2620, 2), (2620, 2), (65_590, 54)),
    reading((2330, 3), (12_390, 15), (72_060, 93)),
    reading((3190, 4), (8050, 10), (88_100, 114)),
    reading((4680, 6), (19_760, 24), (19_760, 24)),
    reading((800, 1), (10_310, 13), (48_600, 65)),
    reading((3170, 4), (18_000, 22), (37_030, 48)),
  ]
}
