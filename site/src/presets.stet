// Some invented heads to start from.
import ./head { Head, Ink, Row }

pub data Preset { head: Head, summary: Text }

pub const kestrel = Head {
  name: "Kestrel",
  dpi: 300,
  pitch: 4,
  row_gap: 16,
  rows: [
    Row { ink: :black, nozzles: 48 },
    Row { ink: :black, nozzles: 48, offset: 2 },
    Row { ink: :cyan, nozzles: 48 },
    Row { ink: :magenta, nozzles: 48 },
    Row { ink: :yellow, nozzles: 48 },
  ],
}

pub const wren = Head {
  name: "Wren",
  dpi: 150,
  pitch: 8,
  row_gap: 24,
  rows: [Row { ink: :black, nozzles: 16 }, Row { ink: :black, nozzles: 16, offset: 4 }],
}

pub const heron = Head {
  name: "Heron",
  dpi: 360,
  pitch: 3,
  row_gap: 20,
  rows: [
    Row { ink: :black, nozzles: 90 },
    Row { ink: :cyan, nozzles: 30 },
    Row { ink: :magenta, nozzles: 30, offset: 90 },
    Row { ink: :yellow, nozzles: 30, offset: 180 },
  ],
}

const photo_inks: List<Ink> = [
  :black, :gray, :cyan, :light_cyan, :magenta, :light_magenta, :yellow, :orange,
]

pub const macaw = Head {
  name: "Macaw",
  dpi: 720,
  pitch: 2,
  row_gap: 24,
  rows: photo_inks.map(ink => Row { ink, nozzles: 180 }),
}

pub const all: List<Preset> = [
  Preset { head: kestrel, summary: "Four colors, with two staggered black rows" },
  Preset { head: wren, summary: "A coarse black head for marking boxes" },
  Preset { head: heron, summary: "Three short color rows beside a long black one" },
  Preset { head: macaw, summary: "Eight inks for photographs" },
]
