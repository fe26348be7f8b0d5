// Gives each of several families one of its sets, so that no item is in two of them.
//
// The search hands out the items in order. Before each, it puts a price on those that are left, and
// raises the prices of those in demand. If the families' cheapest sets cost more than all the items
// do, there's a shortage. That's so for any prices, which therefore only decide how soon it's seen.
//
// Prices can't see an odd item being left over, as where three families each need two of a kind
// from two batches of three. Joining the families does, and is quick where items come in batches,
// but far too slow where no two are alike. So if the search drags on, the two smallest families
// are joined, and it starts again. Once none are small, it runs to its end.
import ./families { Family, Item, Part, complete, impossible }

type Price = Int

// These only affect the speed.
const usual_patience = 300         // the states that are tried before two families are joined
const usual_max_pairs = 3_000_000  // two families are small if their nodes make at most so many
const first_rounds = 100           // of prices
const later_rounds = 10            // of prices, after each choice
const highest_price: Price = 1 << 24
const lowest_price: Price = 1 << 8

// Returns a set of the items for each family, or none if there's no way to choose them.
// allow(may-not-terminate): each call has fewer families.
pub fn disjoint_sets(
  families: [Family],
  items: [Item],
  patience: Size = usual_patience,
  max_pairs: Size = usual_max_pairs,
) -> List<List<Item>>? {
  order = List.filled_by(families.size, at => at).sorted_by(at => families[at].nodes.size)
  can_join = order is [x, y, _, ..] and families[x].nodes.size * families[y].nodes.size <= max_pairs

  buyers = families.map(family => Buyer(family.within(Set.of(items))))
  roots = buyers.map(buyer => buyer.family.root)
  var market = Market { buyers, max_tried: if can_join { patience } else { none } }
  if market.sets_for(roots, Prices(items), first_rounds) is some(sets) { return sets }
  if not market.has_stopped() { return none }

  // The two smallest take one set between them, which is then divided.
  (a, b) = (families[order[0]], families[order[1]])
  fewer = [a.join(b).trimmed()] + order[2..].map(at => families[at])
  found = try disjoint_sets(fewer, items, patience, max_pairs)
  halves = disjoint_sets([a, b], found[0]) else panic("a join's set is made of one from each")

  var sets = List.filled(families.size, List<Item>())
  for rank, set in halves + found[1..] { sets[order[rank]] = set }
  sets
}

// The prices of the items that haven't been handed out.
type Prices { items: List<Item>, of_item: List<Price> }

fn Prices.new(items: [Item]) -> Prices {
  item_count = items.map(item => Int(item) + 1).max() else 0
  Prices { items: copy items, of_item: List.filled(item_count, highest_price) }
}

fn Prices.total(self) -> Price { @items.sum(item => @of_item[item]) }

// The steps get smaller with each round, so that the prices settle.
fn Prices.raise(edit self, set: [Item], round: Size) {
  divisor = (11 * (round + 1)).isqrt()
  for item in set { @of_item[item] += @of_item[item] / divisor }

  top = set.map(item => @of_item[item]).max() else return
  if top > highest_price {
    for item in @items {
      @of_item[item] = max(@of_item[item] * highest_price / top, lowest_price)
    }
  }
}

// A family, with the cost of each part's cheapest set as of some round of prices.
type Buyer { family: Family, costs: List<(Size, Price)>, round: Size = 0 }

fn Buyer.new(take family: Family) -> Buyer {
  Buyer { costs: List.filled(family.nodes.size, (0, 0)), family }
}

fn Buyer.least_cost(edit self, part: Part, prices: Prices) -> Price {
  @round += 1
  @cost(part, prices)
}

// allow(may-not-terminate): each call is on an earlier node, whose item is larger.
fn Buyer.cost(edit self, part: Part, prices: Prices) -> Price {
  if part == impossible { return Price.max_value() }
  if part == complete { return 0 }
  if @costs[part].0 == @round { return @costs[part].1 }

  node = @family.nodes[part]
  cost = min(@cost(node.skipped, prices), prices.of_item[node.item] + @cost(node.taken, prices))
  @costs[part] = (@round, cost)
  cost
}

fn Buyer.cheapest_set(edit self, start: Part, prices: Prices) -> List<Item> {
  @round += 1
  var set = List<Item>(), part = start
  while part != complete {
    node = @family.nodes[part]
    if @cost(node.skipped, prices) == @cost(part, prices) {
      part = node.skipped
    } else {
      set.push(node.item)
      part = node.taken
    }
  }

  set
}

// A state has the part of each buyer's family that it still needs a set from.
type Market { buyers: List<Buyer>, max_tried: Size?, tried: Set<List<Part>> = Set() }

fn Market.has_stopped(self) -> Bool { @tried.size == @max_tried }

// Returns none if there are no sets for this state, or if the market has stopped.
// allow(may-not-terminate): each call has one item fewer to hand out.
fn Market.sets_for(
  edit self,
  state: [Part],
  take prices: Prices,
  rounds: Size,
) -> List<List<Item>>? {
  if state.has(impossible) or @tried.has(state) or @has_stopped() { return none }

  nodes = List.filled_by(state.size, at => @buyers[at].family.nodes[state[at]])
  first = nodes.map(node => node.item).min() else return List<List<Item>>()
  prices.items.retain(item => item >= first)

  // The items that are left follow from the state, so it needn't be tried twice.
  @tried.add(state)

  for round in 0..rounds {
    var spent = 0
    for at, edit buyer in @buyers { spent += buyer.least_cost(state[at], prices) }
    if spent > prices.total() { return none }

    // Each buyer sees what the last did to the prices, or else all would want the same items.
    var sets = List<List<Item>>()
    for at, edit buyer in @buyers {
      sets.push(buyer.cheapest_set(state[at], prices))
      prices.raise(sets[at], round)
    }

    wanted = sets.flat_map(set => set)
    if Set.of(wanted).size == wanted.size { return sets }
  }

  // The first item goes to each buyer that can use it, starting with the one that gains most.
  var skipped = copy state, takers = List<(Price, Size)>()
  for at, edit buyer in @buyers {
    if nodes[at].item == first {
      skipped[at] = nodes[at].skipped
      takers.push(
        (buyer.least_cost(nodes[at].taken, prices) - buyer.cost(nodes[at].skipped, prices), at)
      )
    }
  }

  for (_, at) in takers.sorted() {
    var next = copy skipped
    next[at] = nodes[at].taken
    var sets = @sets_for(next, copy prices, later_rounds) else continue
    sets[at].insert(0, first)
    return sets
  }

  @sets_for(skipped, prices, later_rounds)
}
