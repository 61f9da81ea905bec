import ./helpers { weights_csv, when }

test "a basket covers the periods from its own until the next takes over, or the prices end" {
  baskets = input.read_weights(weights_csv(["2024-02 Food=1", "2024-04 Food=2", "2024-06 Food=3"]))
  found = terms(baskets)
  covering = when("2024-01")
    .through(when("2024-07"))
    .map(
      period => found
        .filter(term => term.covers(period))
        .map(term => "{term.basket.from}")
        .join(" ")
    )
  expect covering == ["", "2024-02", "2024-02", "2024-04", "2024-04", "2024-06", "2024-06"]

  expect found[..2].map(term => term.end(when("2024-04"))) == [when("2024-03"), when("2024-04")]
  expect found[2].end(when("2024-07")) == when("2024-07")
}
