import random

// For each buyer, the sets that it could take.
type Choices = List<List<List<Item>>>

fn cost(blend: Blend, set: [Item]) -> Price { set.sum(item => blend.price(item)) }

// Offers each buyer's cheapest set until that no longer helps, and returns what they cost.
fn settle(edit blend: Blend, choices: Choices) -> Price {
  for _ in 0..1000 {
    offers = List.filled_by(choices.size, buyer => {
      set = choices[buyer].min_by(set => cost(blend, set)) else panic("each buyer has a set")
      Offer { buyer, set }
    })

    if not blend.improve(offers) { return offers.sum(offer => cost(blend, offer.set)) }
  }

  panic("the prices don't settle")
}

test "either the prices show a shortage, or the blend uses no item more than once" {
  var rng = random.new(1), shortage_count = 0
  items = List.filled_by(12, item => Item(3 * item))
  for _ in 0..1000 {
    var choices = Choices()
    for _ in 0..rng.between(1, 6) {
      var sets = List<List<Item>>()
      for _ in 0..rng.between(1, 8) {
        var shuffled = copy items
        rng.shuffle(edit shuffled)
        sets.push(copy shuffled[..rng.between(2, 4)])
      }

      choices.push(sets)
    }

    // Half of the sets are then withdrawn, and the blend has to do without them.
    var blend = Blend(choices.size, Set.of(items))
    for _ in 0..2 {
      is_short = settle(edit blend, choices) > cost(blend, items) + 1000
      fractions = List.filled_by(choices.size, buyer => blend.fractions(buyer))
      expect is_short == items.any(item => fractions.sum(own => own.get(item) else 0.0) > 1.001)
      for buyer, own in fractions {
        expect own.values().sum() > 1.999
        expect own.all((item, part) => part < 0.001 or choices[buyer].any(set => set.has(item)))
      }

      if is_short { shortage_count += 1 }
      for edit sets in choices { sets.truncate(sets.size.ceil_div(2)) }
      blend.withdraw(offer => choices[offer.buyer].has(offer.set))
    }
  }

  expect 500 < shortage_count < 1500
}
