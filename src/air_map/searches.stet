// Finds where a map has the most of a pollutant.
part of air_map

// The cell with the most of a pollutant, and how much that is.
pub data Peak { index: Int, amount: F64 }

pub fn AirMap.peak(self, pollutant: Pollutant) -> Peak {
  claim 0 <= result.index < @cells.size
    and identical(result.amount, @cells[result.index].amount(pollutant))
  claim (result.amount == 0) == every cell in @cells { cell.amount(pollutant) == 0 }
  claim every cell in @cells { cell.amount(pollutant) <= result.amount }

  // Of equal peaks, it's the first.
  claim every cell in @cells[..result.index] { cell.amount(pollutant) < result.amount }

  var peak = Peak { index: 0, amount: @cells[0].amount(pollutant) }
  for index, cell in @cells {
    amount = cell.amount(pollutant)
    if amount > peak.amount { peak = Peak { index, amount } }
  }

  peak
}

// Returns the first spot with the most of a pollutant, or none if there are no spots.
pub fn AirMap.highest_spot(self, pollutant: Pollutant) -> Spot? {
  claim (result is none) == @spots.is_empty()
  claim if result is some(highest) {
    every spot in @spots { spot.air.amount(pollutant) <= highest.air.amount(pollutant) }
  }

  claim if result is some(highest) {
    any index in 0..@spots.size {
      identical(@spots[index], highest) and every spot in @spots[..index] {
        spot.air.amount(pollutant) < highest.air.amount(pollutant)
      }
    }
  }

  @spots.max_by(spot => spot.air.amount(pollutant))
}

// The same, of just the spots that are off the map.
pub fn AirMap.highest_spot_off_map(self, pollutant: Pollutant) -> Spot? {
  claim (result is none) == every spot in @spots { not spot.is_off_map }
  claim if result is some(highest) {
    highest.is_off_map and every spot in @spots {
      if spot.is_off_map { spot.air.amount(pollutant) <= highest.air.amount(pollutant) }
    }
  }

  claim if result is some(highest) {
    any index in 0..@spots.size {
      identical(@spots[index], highest) and every spot in @spots[..index] {
        if spot.is_off_map { spot.air.amount(pollutant) < highest.air.amount(pollutant) }
      }
    }
  }

  highest = try @spots.max_by(spot => (spot.is_off_map, spot.air.amount(pollutant)))
  if highest.is_off_map { highest } else { none }
}
