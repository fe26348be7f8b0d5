// Shares items among buyers as if each could take fractions of several sets. That's a linear
// program, and this is the simplex method. It only knows the sets that it's been offered.
//
// It gives every buyer the same amount, and as much as it can. Its prices show which items hold
// that back. They're only advice, so a rounding error here can't change whether sets are found.
// exact_sharing.stet says what buyers and items stand for, and where this fits in.
import ./families { Item, Price }

const tiny = 0.000_000_1            // anything less is taken for a rounding error
const price_unit = 1_000_000_000.0  // about what all the items cost, if they're just enough
const highest_price = 1 << 34       // keeps sums of prices far from overflowing
const withdrawn_gain = -10.0        // drives a set out of the blend

pub data Offer { buyer: Size, set: List<Item> }

// One of the program's variables. Its column has a weight in each of some rows.
type Variable { column: List<(Size, F64)>, gain: F64, offer: Offer? = none }

// A variable that's in the basis, with its value and its line of the basis's inverse.
type Basic { variable: Variable, amount: F64, inverse: List<F64> }

// There's a row for each buyer, which has to get the common amount, and then one for each item,
// which can only be used once. `duals` has what each row is worth.
pub type Blend { buyer_count: Size, items: Set<Item>, basis: List<Basic>, duals: List<F64> }

pub fn Blend.new(buyer_count: Size, take items: Set<Item>) -> Blend {
  size = buyer_count + items.size

  // The rows' bounds are all a little different, since ties could make the method go in circles.
  basis = List.filled_by(size, row => Basic {
    variable: slack(row),
    amount: F64(Int(row >= buyer_count)) + tiny * F64(1 + row * 7919 % 101),
    inverse: List.filled_by(size, other => F64(Int(other == row))),
  })

  Blend { buyer_count, items, basis, duals: List.filled(size, 0.0) }
}

fn slack(row: Size) -> Variable { Variable { column: [(row, 1.0)], gain: 0.0 } }

fn Blend.row_of(self, item: Item) -> Size {
  @buyer_count + (@items.position(item) else panic("a blend is only offered its own items"))
}

// Brings in each of the sets that would improve the blend. Returns whether anything did.
pub fn Blend.improve(edit self, offers: [Offer]) -> Bool {
  var has_improved = false
  for offer in offers {
    column = offer.set.map(item => (@row_of(item), 1.0)) + [(offer.buyer, -1.0)]
    if @bring_in(Variable { column, gain: 0.0, offer }) { has_improved = true }
  }

  common_amount = Variable { column: List.filled_by(@buyer_count, row => (row, 1.0)), gain: 1.0 }
  if @bring_in(common_amount) { has_improved = true }
  for row in 0..@duals.size {
    if @duals[row] < 0.0 and @bring_in(slack(row)) { has_improved = true }
  }

  has_improved
}

// Pivots on a variable, if that gains anything. Returns whether it did.
fn Blend.bring_in(edit self, take variable: Variable) -> Bool {
  profit = variable.gain - weighted_sum(variable.column, @duals)
  if profit <= tiny { return false }

  rates = @basis.map(basic => weighted_sum(variable.column, basic.inverse))
  leaving = List
      .filled_by(rates.size, at => at)
      .filter(at => rates[at] > tiny)
      .min_by(at => @basis[at].amount / rates[at])
    else return false
  amount = @basis[leaving].amount / rates[leaving]
  inverse = @basis[leaving].inverse.map(weight => weight / rates[leaving])
  for at, edit basic in @basis {
    if rates[at] == 0.0 { continue }
    basic.amount -= amount * rates[at]
    add_scaled(edit basic.inverse, inverse, -rates[at])
  }

  add_scaled(edit @duals, inverse, profit)
  @basis[leaving] = Basic { variable, amount, inverse }
  true
}

fn weighted_sum(column: [(Size, F64)], values: [F64]) -> F64 {
  column.sum(((row, weight)) => weight * values[row])
}

simd fn add_scaled(edit sums: [F64], values: [F64], factor: F64) {
  require sums.size == values.size

  for at in 0..sums.size { sums[at] += factor * values[at] }
}

// Makes it worth replacing each set that's no longer allowed.
pub fn Blend.withdraw(edit self, is_allowed: fn(Offer) -> Bool) {
  for edit basic in @basis {
    if basic.variable.offer is some(offer) and not is_allowed(offer) {
      add_scaled(edit @duals, basic.inverse, withdrawn_gain)
      basic.variable.gain = withdrawn_gain
      basic.variable.offer = none
    }
  }
}

// Nothing is free, so that a cheapest set has no item to spare.
pub fn Blend.price(self, item: Item) -> Price {
  (@duals[@row_of(item)] * price_unit).to_int_clamped(1, highest_price)
}

// Returns the fraction of a buyer's blend that has each item.
pub fn Blend.fractions(self, buyer: Size) -> Map<Item, F64> {
  var fractions = Map<Item, F64>(), total = tiny
  for basic in @basis {
    if basic.variable.offer is some(offer) and offer.buyer == buyer {
      total += basic.amount
      for item in offer.set { fractions.get_or_insert(item, 0.0) += basic.amount }
    }
  }

  for _, edit fraction in fractions { fraction /= total }
  fractions
}
