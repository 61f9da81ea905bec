// A random economy, and its index worked out from the textbook to 150 decimals, one quarter at a
// time. It shares no arithmetic with the program.
import random
import ./helpers { release_of }
import ./real { Real }
import ./release { Release, Settings }

pub const quarters = 11  // From 2020-Q1.
const categories = 3
const items = 3

pub data Economy {
  prices: List<List<List<Int?>>>,  // By category, item and quarter.
  weights: Map<Int, List<Int>>,    // By the quarter that they take over in, and then by category.
}

// Each category's first item is always priced, and the first category always has a weight.
pub fn Economy.new(seed: u32) -> Economy {
  var rng = random.new(seed)
  prices = List.filled_by(categories, _ => List.filled_by(items, item => {
    List<Int?>.filled_by(quarters, _ => if item > 0 and rng.below(5) == 0 {
      none
    } else {
      80 + rng.below(50)
    })
  }))

  var weights = Map<Int, List<Int>>()
  for quarter in 0..quarters {
    if quarter == 0 or rng.below(3) == 0 {
      weights[quarter] =
        List.filled_by(categories, at => rng.below(6) + if at == 0 { 1 } else { 0 })
    }
  }

  Economy { prices, weights }
}

pub fn Economy.release(self, settings: Settings) -> Release {
  var price_rows = List<Text>()
  for category, series in @prices {
    for item, prices in series {
      cells = prices.map(price => price.map(cents => "{cents}") else "-")
      price_rows.push("c{category} i{item} {cells.join(" ")}")
    }
  }

  weight_rows = @weights.map((from, weights) => {
    "{2020 + from / 4}-Q{from % 4 + 1} c0={weights[0]} c1={weights[1]} c2={weights[2]}"
  })

  release_of("2020-Q1", price_rows, weight_rows, settings)
}

fn Economy.growth(self, category: Int, quarter: Int) -> Real {
  real.geometric_mean(
    @prices[category].filter_map(
      prices => Real(try prices[quarter]).over(Real(try prices[quarter - 1]))
    )
  )
}

// The index points that each category adds in each quarter, when the index starts at 1.
pub fn Economy.points(self) -> Points {
  var level = Real(1), spending = List<Real>()
  var added: List<List<Real>> = [List.filled(categories, Real(0))]
  for quarter in 0..quarters {
    if @weights.get(quarter) is some(weights) {
      spending = weights.map(weight => level.times(Real(weight)).over(Real(weights.sum())))
    }

    if quarter == 0 { continue }
    added.push(
      List.filled_by(categories, at => spending[at].times(@growth(at, quarter).minus(Real(1))))
    )
    for at, edit amount in spending { amount = amount.plus(added[quarter][at]) }
    level = real.sum(spending)
  }

  Points { added }
}

pub type Points { added: List<List<Real>> }

pub fn Points.level(self, quarter: Int) -> Real {
  Real(1).plus(real.sum(@added[..quarter + 1].map(row => real.sum(row))))
}

pub fn Points.average(self, year: Int) -> Real {
  real.mean([0, 1, 2, 3].map(quarter => @level((year - 2020) * 4 + quarter)))
}

pub fn Points.contribution(self, category: Int, from: Int, to: Int) -> Real {
  percent(real.sum(@added[from + 1..to + 1].map(row => row[category])), @level(from))
}

pub fn percent(part: Real, whole: Real) -> Real { part.times(Real(100)).over(whole) }

pub fn rate(before: Real, after: Real) -> Real { percent(after.minus(before), before) }
