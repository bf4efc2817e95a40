// The US standard sieves of ASTM E11, by mesh number, with their openings in micrometers.
pub const standard: List<(Int, Int)> = [
  (4, 4750), (5, 4000), (6, 3350), (7, 2800), (8, 2360), (10, 2000), (12, 1700), (14, 1400),
  (16, 1180), (18, 1000), (20, 850), (25, 710), (30, 600), (35, 500), (40, 425), (45, 355),
  (50, 300), (60, 250), (70, 212), (80, 180), (100, 150), (120, 125), (140, 106), (170, 90),
  (200, 75), (230, 63), (270, 53), (325, 45), (400, 38), (450, 32), (500, 25), (635, 20),
]

pub fn opening(mesh: Int) -> Int? {
  standard.first_where(((number, _)) => number == mesh).map(((_, microns)) => microns)
}
