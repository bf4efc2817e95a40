// The standard's openings halve every four sieves, apart from its last two.
test "the openings follow the standard's series" {
  for step, (_, microns) in standard[..standard.size - 2] {
    expect (F64(microns) / 4750.0 * 2.0.pow(F64(step) / 4.0)).is_near(1.0, 0.03)
  }
}

// A mesh counts the wires in an inch, and the gaps between them take from 49% to 81% of it.
test "each mesh has room for its openings, and a higher one is finer" {
  for at, (count, microns) in standard {
    expect 25_400 * 49 / 100 <= count * microns <= 25_400 * 81 / 100
    expect at == 0 or (standard[at - 1].0 < count and standard[at - 1].1 > microns)
  }
}
