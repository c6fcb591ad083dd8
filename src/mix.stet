// Amounts of the three pollutants, which travel together and add up separately.

pub type Pollutant = first | second | third

// Either emission rates in grams a second, or concentrations in micrograms a cubic meter.
pub data Mix { first: F64, second: F64, third: F64 }

pub Mix is vector

pub const clean = Mix { first: 0, second: 0, third: 0 }

pub fn Mix.amount(self, pollutant: Pollutant) -> F64 {
  match pollutant {
    :first => @first
    :second => @second
    :third => @third
  }
}

// Each amount is from 0 to `most`, which one that isn't a number can't be.
pub spec fn Mix.is_within(self, most: F64) -> Bool {
  0 <= @first <= most and 0 <= @second <= most and 0 <= @third <= most
}

pub proof fn mixes_add_pollutant_by_pollutant(a: Mix, b: Mix, pollutant: Pollutant) {
  claim identical((a + b).amount(pollutant), a.amount(pollutant) + b.amount(pollutant))
}

expect Pollutant.all.map(each_one => Mix { first: 1, second: 2, third: 3 }.amount(each_one))
  == [1, 2, 3]
