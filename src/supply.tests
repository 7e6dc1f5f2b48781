import ./purchasing { Need }
import ./sample_parts { capacitor, chip, header, line, named }

test "spares are a percentage, rounded up, but no fewer than the minimum" {
  expect buy_part(capacitor, Map(), line, 1)?.need == Need { placed: 10, spares: 5, loads: 2 }
  expect buy_part(capacitor, Map(), line, 20)?.need.spares == 5
  expect buy_part(capacitor, Map(), line, 21)?.need.spares == 6
}

test "a surface part is loaded once for each side, and a through-hole part never" {
  purchases = buy_parts(named([capacitor, chip, header]), Stock {}, line, 5)
  expect purchases.map((_, purchase) => (purchase.bought, purchase.loading))
    == [(59, 6), (8, 3), (10, 0)]
}

test "a part in an unknown package can't be bought" {
  parts = named([Part { ..chip, package: "BGA" }])
  expect buy_parts(parts, Stock {}, line, 1) fails Unlisted { kind: :package, name: "BGA" }
}
