import ./lookup { Unlisted }
import ./numbers { TooLarge }

const packagings = Map.of_pairs([
  (Text("cut tape"), Packaging { loading: 3, lost: 10 }),
  (Text("reel"), Packaging { loading: 1 }),
])

const offers: Offers = [
  Offer { packaging: "cut tape", each: 0.1, minimum: 25, multiple: 10 },
  Offer { packaging: "cut tape", each: 0.05, minimum: 100 },
  Offer { packaging: "reel", each: 0.01, minimum: 1000, multiple: 1000 },
]

fn buy(placed: Count, loads: Count = 1) -> Purchase {
  cheapest_purchase(offers, Need { placed, spares: 5, loads }, packagings)
}

test "a small run buys the minimum, in whole packs" {
  expect buy(1) == Purchase {
    need: Need { placed: 1, spares: 5, loads: 1 },
    offer: offers[0],
    spares: 15,
    bought: 30,
    cost: 3,
    loading: 3,
  }
}

test "spares and loading losses can take another pack" {
  expect buy(15).bought == 30
  expect buy(16).bought == 40
  expect buy(15, loads: 2).bought == 40
}

test "more are bought if that reaches a cheaper price break, but not for a tie" {
  expect (buy(35).bought, buy(35).cost) == (50, 5)
  expect (buy(36).bought, buy(36).cost) == (100, 5)
}

test "loading counts in the choice of packaging" {
  // The tape would cost 9.00 against the reel's 10.00, but 2.00 more to load.
  expect buy(165).offer.packaging == "reel"
  expect buy(165, loads: 0).offer.packaging == "cut tape"
}

test "a fraction of a cent is rounded up" {
  cheap = Offer { packaging: "reel", each: 0.00001 }
  expect cheap.purchase(Need { placed: 1000, spares: 0, loads: 0 }, packagings).cost == 0.01
  expect cheap.purchase(Need { placed: 1000, spares: 1, loads: 0 }, packagings).cost == 0.02
}

test "an offer in unknown packaging is refused, even beside a good one" {
  misspelled = offers + [Offer { packaging: "rele", each: 0.001 }]
  expect cheapest_purchase(
    misspelled,
    Need { placed: 1, spares: 0, loads: 1 },
    packagings,
  ) fails Unlisted { kind: :packaging, name: "rele" }
}

expect buy(Int.max_value()) fails TooLarge {}
