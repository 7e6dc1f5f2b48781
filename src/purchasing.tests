import ./lookup { Unlisted }
import ./numbers { TooLarge }

const packagings = Map.of_pairs([
  (Text("cut tape"), Packaging { loading: 3, lost: 10 }),
  (Text("reel"), Packaging { loading: 1 }),
])

const offers: Offers = [
  Offer { packaging: "cut tape", each: 0.1, minimum: 25, multiple: 10 },
  Offer { packaging: "cut tape", each: 0.05, minimum: 100 },
  Offer { packaging: "reel", each: 0.01, minimum: 1000, multiple: 1000 },
]

fn best(lots: Lots, terms: Offers, need: Need) -> Purchase {
  cheapest_purchase(lots, terms, need, packagings) else panic("a part with offers can be bought")
}

fn buy(placed: Count, loads: Count = 1) -> Purchase {
  best(Map(), offers, Need { placed, spares: 5, loads })
}

test "a small run buys the minimum, in whole packs" {
  expect buy(1) == Purchase {
    need: Need { placed: 1, spares: 5, loads: 1 },
    offer: offers[0],
    spares: 15,
    bought: 30,
    cost: 3,
    loading: 3,
  }
}

test "spares and loading losses can take another pack" {
  expect buy(15).bought == 30
  expect buy(16).bought == 40
  expect buy(15, loads: 2).bought == 40
}

test "more are bought if that reaches a cheaper price break, but not for a tie" {
  expect (buy(35).bought, buy(35).cost) == (50, 5)
  expect (buy(36).bought, buy(36).cost) == (100, 5)
}

test "loading counts in the choice of packaging" {
  // The tape would cost 9.00 against the reel's 10.00, but 2.00 more to load.
  expect buy(165).offer?.packaging == "reel"
  expect buy(165, loads: 0).offer?.packaging == "cut tape"
}

test "a fraction of a cent is rounded up" {
  cheap = Offer { packaging: "reel", each: 0.00001 }
  expect best(Map(), [cheap], Need { placed: 1000, spares: 0, loads: 0 }).cost == 0.01
  expect best(Map(), [cheap], Need { placed: 1000, spares: 1, loads: 0 }).cost == 0.02
}

test "an offer in unknown packaging is refused, even beside a good one" {
  misspelled = offers + [Offer { packaging: "rele", each: 0.001 }]
  expect best(Map(), misspelled, Need { placed: 1, spares: 0, loads: 1 }) fails Unlisted {
    kind: :packaging,
    name: "rele",
  }
}

expect buy(Int.max_value()) fails TooLarge {}

fn take_from(lots: [(Text, Count)], placed: Count, loads: Count = 1) -> Purchase {
  best(Map.of_pairs(lots), offers, Need { placed, spares: 5, loads })
}

test "a lot is enough only with the parts that its loading loses" {
  need = Need { placed: 60, spares: 5, loads: 2 }
  expect take_from([("cut tape", 85)], 60, loads: 2)
    == Purchase { need, lot: "cut tape", mine: 85, spares: 25, loading: 6 }
  expect take_from([("cut tape", 84)], 60, loads: 2).bought > 0
}

test "a top-up is loaded twice, has one set of spares and meets its offer's terms" {
  expect take_from([("reel", 290)], 290) == Purchase {
    need: Need { placed: 290, spares: 5, loads: 1 },
    lot: "reel",
    mine: 290,
    offer: offers[0],
    spares: 15,
    bought: 30,
    cost: 3,
    loading: 4,
  }
}

test "in a tie, a lot beats an offer, which beats a top-up, and then the first listed wins" {
  // Nothing is loaded, and everything is free.
  free: Offers = [Offer { packaging: "reel", each: 0 }, Offer { packaging: "cut tape", each: 0 }]
  need = Need { placed: 10, spares: 0, loads: 0 }
  (tape, reel, lot) = each((10, 99, "cut tape"), (9, 10, "reel"), (9, 9, "neither"))
  chosen = best(Map.of_pairs([("cut tape", tape), ("reel", reel)]), free, need)
  expect (chosen.lot else "neither") == lot
  expect chosen.offer == if lot == "neither" { free[0] } else { none }
}

test "of top-ups that tie, the first lot wins, and then the first offer" {
  // The first lot needs the second offer, and the second lot could use either.
  terms: Offers = [
    Offer { packaging: "reel", each: 2 },
    Offer { packaging: "reel", each: 1, minimum: 2 },
  ]
  need = Need { placed: 10, spares: 0, loads: 0 }
  chosen = best(Map.of_pairs([("cut tape", 8), ("reel", 9)]), terms, need)
  expect (chosen.lot, chosen.offer) == ("cut tape", terms[1])
  expect best(Map.of_pairs([("reel", 9)]), terms, need).offer == terms[0]
}

expect take_from([("reel", Int.max_value())], 1).mine == 6

test "with no offers, two lots are never combined" {
  lots: Lots = Map.of_pairs([("cut tape", 9), ("reel", 9)])
  expect cheapest_purchase(lots, [], Need { placed: 9, spares: 0, loads: 0 }, packagings)?.mine == 9
  expect cheapest_purchase(lots, [], Need { placed: 10, spares: 0, loads: 0 }, packagings) is none
}
