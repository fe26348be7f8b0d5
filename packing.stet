// Gives each of several families one of its sets, so that no item is in two of them. Each family is
// a buyer. exact_sharing.stet says what buyers and items stand for, and where this fits in.
//
// The search puts a price on each item. If the families' cheapest sets cost more than all the items
// do, there's a shortage. That's so for any prices, which therefore only decide how soon it's seen.
// blends.stet finds the best ones. If they show no shortage, the search tries giving one item to
// one family, and then denying it.
//
// Prices can't see an odd item being left over, as where three families each need two of a kind
// from two batches of three. Joining the families does, and is quick where items come in batches,
// but far too slow where no two are alike. So if the search drags on, the two smallest families
// are joined, and it starts again. If they or their join aren't small, it starts again with twice
// the effort, which allows both a longer search and a larger join.
import ./blends { Blend, Offer }
import ./families { Family, Item, Price }

// These affect the speed, and which sets are found, but not whether any are. The first three grow
// with the effort.
pub const usual_patience = 300     // the branches that are tried before starting again
const usual_max_pairs = 3_000_000  // two families are small if their nodes make at most so many
const max_growth = 4               // a join is small if it has at most so many times their nodes
const max_rounds_per_item = 50     // of prices in one branch, in case they never settle

pub type Outcome = found(List<List<Item>>) | shortage | undecided

// Looks for a set for each family, and stops after so many branches.
pub fn attempt(buyers: [Family], patience: Size) -> Outcome {
  var market = Market(copy buyers)
  market.search(patience)
}

// Returns a set for each family, or none if there's no way to choose them.
//
// The loop ends because each round may try twice the branches, and a search only has so many: none
// rules twice on the same buyer and item.
// allow(may-not-terminate): each call has fewer buyers.
pub fn disjoint_sets(
  buyers: [Family],
  patience: Size = usual_patience,
  max_pairs: Size = usual_max_pairs,
) -> List<List<Item>>? {
  var market = Market(copy buyers), effort = 1
  loop {
    // This is `patience` in the first round, and still grows if that's 0.
    max_branches = (patience + 1) * effort - 1
    var outcome = market.search(max_branches)
    if outcome is :undecided {
      outcome = match buyers {
        [a, b] => by_pairing(a, b, max_pairs, effort)
        else => by_joining(buyers, patience, max_pairs, effort)
      }
    }

    match outcome {
      :found(sets) => return sets
      :shortage => return none
      :undecided => effort *= 2
    }
  }
}

fn are_small(a: Family, b: Family, max_pairs: Size, effort: Size) -> Bool {
  a.nodes.size * b.nodes.size <= max_pairs * effort
}

// If there are just two families, one set of their join is enough, so the join isn't built.
fn by_pairing(a: Family, b: Family, max_pairs: Size, effort: Size) -> Outcome {
  if not are_small(a, b, max_pairs, effort) { return :undecided }
  (first, second) = families.disjoint_pair(a, b) else return :shortage
  :found([first, second])
}

// The two smallest families take one set between them, which is then divided.
// allow(may-not-terminate): each call has fewer buyers.
fn by_joining(buyers: [Family], patience: Size, max_pairs: Size, effort: Size) -> Outcome {
  order = List.filled_by(buyers.size, at => at).sorted_by(at => buyers[at].nodes.size)
  [x, y, ..] = order else return :undecided
  (a, b) = (buyers[x], buyers[y])
  if not are_small(a, b, max_pairs, effort) { return :undecided }

  both = a.join(b).trimmed()
  if both.nodes.size > max_growth * effort * (a.nodes.size + b.nodes.size) { return :undecided }

  fewer = [both] + order[2..].map(at => buyers[at])
  found = disjoint_sets(fewer, patience, max_pairs) else return :shortage
  share = Set.of(found[0])
  (first, second) = families.disjoint_pair(a.within(share), b.within(share))
    else panic("a join's set is made of one from each")

  var sets = List.filled(buyers.size, List<Item>())
  for rank, set in [first, second] + found[1..] { sets[order[rank]] = set }
  :found(sets)
}

// For each item, `dead_ends` counts the rulings on it that have led to a shortage. They're kept
// when the search starts again, so that it makes better choices.
type Market { buyers: List<Family>, items: Set<Item>, dead_ends: List<Size> }

fn Market.new(take buyers: List<Family>) -> Market {
  var items = Set<Item>()
  for family in buyers { items.add_all(family.items()) }
  item_count = items.map(item => Int(item) + 1).max() else 0
  Market { buyers, items, dead_ends: List.filled(item_count, 0) }
}

// An item is either given to a buyer, whose set then has to have it, or denied to that buyer.
type Ruling { buyer: Size, item: Item, is_given: Bool }

fn Ruling.allows(self, offer: Offer) -> Bool {
  has_item = offer.set.has(@item)
  if offer.buyer == @buyer { has_item == @is_given } else { not (has_item and @is_given) }
}

// A part of the search that's still to do, and the blend of the part that it came from.
type Branch { rulings: List<Ruling>, blend: Blend }

fn Market.search(edit self, max_branches: Size) -> Outcome {
  var branches: List<Branch> = [Branch { rulings: [], blend: Blend(@buyers.size, copy @items) }]
  for _ in 0..max_branches {
    var branch = branches.pop() else break
    if @dealt(branch) is some(sets) { return :found(sets) }
    offers = @settle(edit branch) else {
      if branch.rulings.last() is some(last) { @dead_ends[last.item] += 1 }
      continue
    }

    (buyer, item) =
      @most_in_doubt(branch, offers) else return :found(offers.map(offer => offer.set))
    for is_given in [false, true] {
      branches.push(Branch {
        ..branch,
        rulings: branch.rulings + [Ruling { buyer, item, is_given }],
      })
    }
  }

  if branches.is_empty() { :shortage } else { :undecided }
}

// Lets each buyer in turn take the set that's most like its blend, of those that are left. This is
// only a shortcut, so it ignores the rulings.
fn Market.dealt(self, branch: Branch) -> List<List<Item>>? {
  full_price = 1000
  var sets = List<List<Item>>(), taken = Set<Item>()
  for buyer, family in @buyers {
    var prices = List.filled(@dead_ends.size, full_price)
    for item, fraction in branch.blend.fractions(buyer) {
      prices[item] -= (fraction * F64(full_price)).to_int_clamped(0, full_price)
    }

    for item in taken { prices[item] = full_price * (@items.size + 1) }
    set = try family.cheapest(prices)
    if set.any(item => taken.has(item)) { return none }
    taken.extend(set)
    sets.push(set)
  }

  sets
}

// Improves a branch's blend until its prices settle. Returns each buyer's cheapest set at those
// prices, or none if there's a shortage.
fn Market.settle(self, edit branch: Branch) -> List<Offer>? {
  rulings = branch.rulings
  branch.blend.withdraw(offer => rulings.all(ruling => ruling.allows(offer)))
  var prices = List.filled(@dead_ends.size, 0), round = 0
  loop {
    for item in @items { prices[item] = branch.blend.price(item) }
    var offers = List<Offer>()
    for buyer in 0..@buyers.size { offers.push(try @cheapest(buyer, prices, rulings)) }
    if offers.sum(offer => offer.set.sum(item => prices[item])) > prices.sum() { return none }

    round += 1
    if round > max_rounds_per_item * @items.size or not branch.blend.improve(offers) {
      return offers
    }
  }
}

// Returns a buyer's cheapest set that the rulings allow, or none if they allow none.
fn Market.cheapest(self, buyer: Size, prices: [Price], rulings: [Ruling]) -> Offer? {
  // Breaking a ruling costs more than any set does.
  fine = prices.sum() + 1
  var own: List<Price> = copy prices
  for ruling in rulings {
    if ruling.buyer == buyer and ruling.is_given {
      own[ruling.item] -= fine
    } else if ruling.buyer == buyer or ruling.is_given {
      own[ruling.item] += fine
    }
  }

  offer = Offer { buyer, set: try @buyers[buyer].cheapest(own) }
  if rulings.all(ruling => ruling.allows(offer)) { offer } else { none }
}

// Returns the buyer and the item to rule on next, or none if each buyer has been given every item
// of its offer, so that the offers have none in common.
//
// It's the item that's nearest to being in half of a buyer's blend, with more weight on those that
// have had dead ends. A knot in one corner of the rack is then found once, and not again for each
// way to share the rest.
fn Market.most_in_doubt(self, branch: Branch, offers: [Offer]) -> (Size, Item)? {
  var doubts = List<(F64, Size, Item)>()
  for offer in offers {
    var fractions = branch.blend.fractions(offer.buyer)
    for item in offer.set { _ = fractions.get_or_insert(item, 0.0) }
    for item, fraction in fractions {
      if branch.rulings.any(ruling => ruling.buyer == offer.buyer and ruling.item == item) {
        continue
      }

      doubts.push((fraction * (1.0 - fraction) * F64(@dead_ends[item] + 1), offer.buyer, item))
    }
  }

  doubts.max_by(doubt => doubt.0).map(((_, buyer, item)) => (buyer, item))
}
