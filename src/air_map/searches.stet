// Finds where a map has the most of a pollutant.
part of air_map

// Returns the index of the first cell with the most of a pollutant, or none if no cell has any.
pub fn AirMap.peak(self, pollutant: Pollutant) -> Int? {
  claim (result is none) == every cell in @cells { cell.amount(pollutant) == 0 }
  claim if result is some(peak) {
    0 <= peak < @cells.size and @cells[peak].amount(pollutant) > 0
  }

  claim if result is some(peak) {
    every cell in @cells { cell.amount(pollutant) <= @cells[peak].amount(pollutant) }
  }

  // Of equal peaks, it's the first.
  claim if result is some(peak) {
    every cell in @cells[..peak] { cell.amount(pollutant) < @cells[peak].amount(pollutant) }
  }

  var peak: Int? = none, highest = 0.0
  for index, cell in @cells {
    invariant if peak is some(at) {
      0 <= at < index and highest > 0 and identical(highest, @cells[at].amount(pollutant))
    } else {
      highest == 0
    }

    if cell.amount(pollutant) > highest {
      peak = index
      highest = cell.amount(pollutant)
    }
  }

  peak
}

// Returns the first spot with the most of a pollutant, or none if there are no spots.
pub fn AirMap.highest_spot(self, pollutant: Pollutant) -> Spot? {
  claim (result is none) == @spots.is_empty()
  claim if result is some(highest) {
    every spot in @spots { spot.air.amount(pollutant) <= highest.air.amount(pollutant) }
  }

  claim if result is some(highest) {
    any index in 0..@spots.size {
      identical(@spots[index], highest) and every spot in @spots[..index] {
        spot.air.amount(pollutant) < highest.air.amount(pollutant)
      }
    }
  }

  @spots.max_by(spot => spot.air.amount(pollutant))
}

// The same, of just the spots that are off the map.
pub fn AirMap.highest_spot_off_map(self, pollutant: Pollutant) -> Spot? {
  claim (result is none) == every spot in @spots { not spot.is_off_map }
  claim if result is some(highest) {
    highest.is_off_map and every spot in @spots {
      if spot.is_off_map { spot.air.amount(pollutant) <= highest.air.amount(pollutant) }
    }
  }

  claim if result is some(highest) {
    any index in 0..@spots.size {
      identical(@spots[index], highest) and every spot in @spots[..index] {
        if spot.is_off_map { spot.air.amount(pollutant) < highest.air.amount(pollutant) }
      }
    }
  }

  highest = try @spots.max_by(spot => (spot.is_off_map, spot.air.amount(pollutant)))
  if highest.is_off_map { highest } else { none }
}
