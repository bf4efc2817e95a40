import ./mistakes { Problem }
import ../figures
import ../pasting { read }
import ../sheets { levels, problem_in }
import ../sieve_test { Milligrams }

// A total that's off by up to a twentieth, in steps of 0.1%, and then by up to 2 mg.
type Thousandths = Int where 950 <= it <= 1050
type Slip = Int where -2 <= it <= 2

test "a last total is accepted just when it's within 2%, and never changes the test" (
  pan: Milligrams,
  top: Milligrams,
  tare: Milligrams,
  part: Thousandths,
  slip: Slip,
) {
  (caught, empty) = (pan / 2 + top / 2 + 1, tare / 4)
  total = max(0, caught * 1000 / part + slip)
  is_near = 98 * total <= 100 * caught <= 102 * total
  rows = [("250", top / 2 + 1, empty), ("pan", pan / 2, empty), ("Total", total, 2 * empty)]
  plain = rows.map(((level, weight, _)) => "{level} {figures.weight(weight)}")
  sheet = rows.map(
    ((level, weight, own)) => "{level} {figures.weight(own)} {figures.weight(own + weight)}"
  )
  for lines in [
    ["Caught"] + plain,
    ["Empty Full"] + sheet,
    ["Empty Full"] + sheet[..2] + plain[2..],
  ] {
    text = lines.join("\n")
    expect problem_in(text)?.line == if is_near { none } else { some(4) }
    if is_near { expect read(text) == read(lines[..3].join("\n")) }
  }
}

// Each has the ways of writing a total of 1,250 g, below rows that come to that.
const totaled: List<(Text, List<Text>)> = [
  (
    "g\n250 1000\npan 250",
    [
      "Total 1250",
      "TOTAL: 1250.0 g",
      "total\t1250,0",
      " Total;1250;",
      "Total,1250",
      "Total = 1250",
      "Total:\t1250\t",
      "Total 1.25 kg",
      "Total\u{202f}1250\u{202f}g",
      "Total 1,250",
      "Total 1,250.0",
      "Total\t1,250 kg",
      "Total 1250\r\n\r\n \t\u{a0}\n",
    ],
  ),
  ("kg\n250 1\npan 0.25", ["Total 1.25", "Total;1,25", "Total;1,250", "Total 1250 g"]),
  (
    "Gross Tare\n250 1400 400\npan 550 300",
    [
      "Total 1950 700", "Total:\t1950\t700", "Total,1950,700", "Total;1950,0;700,0", "Total 1250",
      "Total 1.95 kg 700 g", "Total\t1,950.0\t700.0", "Total\t\t1250", "Total,,1250,",
    ],
  ),
]

test "however a last total is written, it's checked" {
  for (top, totals) in totaled {
    for total in totals {
      expect levels("{top}\n{total}") == [(0, 250_000), (250, 1_000_000)]
      extra = if top.starts_with("Gross") { "200 g 100 g" } else { "100 g" }
      expect problem_in("{top}\n300 µm {extra}\n{total}")?.line == 5
    }
  }
}

test "any other “Total” line isn't checked" {
  ending = each(
    "pan 7\nTotal",
    "pan 7\nTotal 100%",
    "pan 7\nTotal 50 100",
    "pan 7\nTotal loss 0.4",
    "pan 7\nTotals 50",
    "pan 7\nTotal 50 lb",
    "pan 7\nTotal 50\nTotal 9.5",
    "pan 7\nTotal 50\nTotal checked",
    "Total 50\npan 7",
  )
  expect levels("Total 50\n250 2.5\n{ending}") == [(0, 7000), (250, 2500)]
}

test "a total is checked if its weight would fit in the pan's row" {
  text = "250 1\npan 3\nTotal 9.{"0".repeat(74)}"
  expect problem_in(text) == Problem { mistake: :wrong_total(4000, 9000), line: 3 }
  expect problem_in("{text}0") is none
}

test "a total can be more than a row may weigh, but can't be nothing, negative or beyond counting" {
  expect levels("kg\n250 900\npan 900\nTotal 1800").size == 2
  for total in ["0", "0 0", "10 9", "9".repeat(30)] {
    expect problem_in("Empty Full\n250 4 4.5\npan 5 5.5\nTotal {total}")?.line == 4
  }
}

test "under a heading in both grams and kilograms, a total's weights need their units too" {
  top = "Empty (kg) Full (g)\n500 0.4 kg 402.5 g\npan 0.3 kg 307 g"
  expect levels("{top}\nTotal 0.7 kg 709.5 g") == [(0, 7000), (500, 2500)]
  expect problem_in("{top}\nTotal 0.7 709.5") == Problem { mistake: :two_units, line: 4 }
}

// A missing pan is named, since that says more than the total does.
expect problem_in("250 3\nTotal 10") == Problem { mistake: :no_pan(:caught) }
