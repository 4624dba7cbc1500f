import ./head { Head, Row }

// This head is small enough to work out by hand. Its black nozzles are at depths 0, 2, 4 and 6, and
// its cyan ones at 1, 3 and 5.
pub fn tiny_head() -> Head {
  Head {
    name: "Tiny",
    dpi: 254,
    pitch: 2,
    row_gap: 10,
    rows: [Row { ink: :black, nozzles: 4 }, Row { ink: :cyan, nozzles: 3, offset: 1 }],
  }
}
