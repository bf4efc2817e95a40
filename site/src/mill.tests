import json
import test_tabs { css, open_tab }
import ./example { example_mill }
import ./helpers { enter }

test "a saved mill reads back, unless it's been changed to break a rule" {
  text = json.encode(example_mill())
  expect json.try_decode<Mill>(text) == example_mill()
  expect json.try_decode<Mill>(text.replace("40 mesh", "30 mesh")) is none
  expect json.try_decode<Mill>(text.replace(`"share":7000`, `"share":97000`)) is none
}

// The page saved this before it had settings, once the example's grinder curve had been moved, and
// its capacity and its loss changed.
const first_version = [
  `{"sieve_test":{"pan":14000,"sieves":[{"opening":45,"caught":26000},`,
  `{"opening":90,"caught":38000},{"opening":150,"caught":34000},{"opening":212,"caught":34000},`,
  `{"opening":300,"caught":26000},{"opening":425,"caught":18000},{"opening":600,"caught":8000},`,
  `{"opening":850,"caught":2000}]},"grind":{"points":[{"size":42,"share":7000},`,
  `{"size":85,"share":20000},{"size":141,"share":39000},{"size":199,"share":56000},`,
  `{"size":282,"share":72000},{"size":399,"share":86000},{"size":564,"share":95000},`,
  `{"size":799,"share":99000},{"size":1598,"share":100000}]},"rack":{"screens":[`,
  `{"id":0,"name":"30 mesh","held":{"points":[{"size":180,"share":2000},`,
  `{"size":360,"share":12000},{"size":480,"share":50000},{"size":600,"share":100000}]}},`,
  `{"id":1,"name":"40 mesh","held":{"points":[{"size":127,"share":2000},`,
  `{"size":255,"share":12000},{"size":340,"share":50000},{"size":425,"share":100000}]}},`,
  `{"id":2,"name":"50 mesh","held":{"points":[{"size":90,"share":2000},`,
  `{"size":180,"share":12000},{"size":240,"share":50000},{"size":300,"share":100000}]}},`,
  `{"id":3,"name":"60 mesh","held":{"points":[{"size":75,"share":2000},`,
  `{"size":150,"share":12000},{"size":200,"share":50000},{"size":250,"share":100000}]}},`,
  `{"id":4,"name":"80 mesh","held":{"points":[{"size":54,"share":2000},`,
  `{"size":108,"share":12000},{"size":144,"share":50000},{"size":180,"share":100000}]}}]},`,
  `"job":{"feed":100.0,"capacity":150.0,"target_share":90.0,"target_size":300,"dust_size":45,"aroma_loss":6.9}}`,
]

test "a mill that was saved before there were settings has one, and keeps all that it had" {
  mill = json.decode<Mill>(first_version.join(""))
  example = example_mill()
  expect mill.rack == example.rack and mill.job == example.job
  [setting] = mill.settings.all else panic("there's one setting")
  expect (setting.name, setting.capacity, setting.aroma_loss) == ("Setting 1", 150.0, 6.9)
  expect setting.sieve_test == example.settings.all[0].sieve_test
  expect setting.grind.points.map(it => it.size) == [42, 85, 141, 199, 282, 399, 564, 799, 1598]
  expect setting.grind.points.map(it => it.share / 1000) == [7, 20, 39, 56, 72, 86, 95, 99, 100]
}

test "such a mill opens with no notice and the figures that it had, and can be changed"
    with test_tabs {
  tab = open_tab("/")
  tab.store(:local, "mill", first_version.join(""))
  tab.reload()
  expect tab.count(css(".alert")) == 0

  // These are the rows that the page showed then, but for the dust, which is now rounded up.
  expect tab.texts(css(".comparison tbody tr")) == [
    "40 mesh Recommended 93.2% 9.9% 114.0 kg/h 131.6 kg/h 1.32 91.1%",
    "30 mesh Too coarse 83.1% 8.6% 131.3 kg/h 114.3 kg/h 1.14 92.2%",
    "50 mesh Overloads grinder 100.0% 12.3% 91.6 kg/h 163.7 kg/h 1.64 89.2%",
    "60 mesh Overloads grinder 100.0% 14.3% 79.1 kg/h 189.6 kg/h 1.90 87.7%",
    "80 mesh Overloads grinder 100.0% 20.0% 56.4 kg/h 265.8 kg/h 2.66 83.5%",
  ]

  enter(tab, "Feed", "90")
  tab.reload()
  expect ["Feed", "Grinder capacity", "Aroma lost per pass", "Dust at most"].map(
    field => tab.value(field)
  ) == ["90.0", "150.0", "6.9", ""]
}
