// What the player is handed: a wall, a stream of addressed envelopes and a supply of parts.
import ./parts { Cell, Design, Kind }

// No initial is also the name of a column, or a part's symbol.
pub table Town | initial: Str | title: Str {
  madrid       | "M"          | "Madrid"
  paris        | "P"          | "Paris"
  sydney       | "S"          | "Sydney"
  tokyo        | "T"          | "Tokyo"
}

pub data Wall {
  rows: Size,
  hopper: Size,        // the column that it's above
  sacks: List<Town?>,  // what stands under each column
} where hopper < sacks.size and Town.all.all(town => sacks.count(sack => sack == town) <= 1)

pub fn Wall.columns(self) -> Size { @sacks.size }

pub fn Wall.has(self, cell: Cell) -> Bool {
  claim result == (cell.row >= 0 and cell.row < @rows and @sacks.get(cell.column) is not none)

  0 <= cell.row < @rows and 0 <= cell.column < @columns()
}

pub fn Wall.sack_under(self, column: Int) -> Town? {
  // Beside the wall, there's only floor.
  claim result == if 0 <= column < @sacks.size { @sacks[column] } else { none }

  try @sacks.get(column)
}

pub data Supply { slides: Size = 0, flaps: Size = 0, pockets: Size = 0 }

pub fn Supply.count(self, kind: Kind) -> Size {
  match kind {
    :slide => @slides
    :flap => @flaps
    :pocket => @pockets
  }
}

pub fn used(design: Design, kind: Kind) -> Size {
  claim result == design.count(
    (_, part) => (kind, part) is (:slide, :slide(_)) | (:flap, :flap(_)) | (:pocket, :pocket)
  )

  design.values().count(part => part.kind() == kind)
}

pub data Batch {
  wall: Wall,
  pattern: List<Town>,  // the addresses, which repeat in this order
  size: Size,           // how many envelopes there are
  supply: Supply,
} where pattern.size > 0

pub fn Batch.address(self, envelope: Int) -> Town {
  // The first envelope has the pattern's first address, and the pattern then repeats.
  claim every at, town in @pattern {
    every round: Size {
      if envelope == round * @pattern.size + at + 1 { result == town }
    }
  }

  @pattern[(envelope - 1).floor_mod(@pattern.size)]
}

// Whether a design is on the wall, and can be built from the supply.
pub fn Batch.allows(self, design: Design) -> Bool {
  design.all((cell, _) => @wall.has(cell))
    and used(design, :slide) <= @supply.slides
    and used(design, :flap) <= @supply.flaps
    and used(design, :pocket) <= @supply.pockets
}

fn town_of(initial: Char) -> Town {
  Town.all.first_where(town => town.initial == "{initial}") else panic("a mistyped town")
}

// For patterns that are written in the source, such as "PPM".
pub fn pattern_of(initials: Str) -> List<Town> { initials.char_list().map(town_of) }

// For walls that are written in the source. `sacks` is like "P.M", where a dot is bare floor.
pub fn wall_of(rows: Size, hopper: u8, sacks: Str) -> Wall {
  towns: List<Town?> = sacks.char_list().map(c => if c == '.' { none } else { some(town_of(c)) })
  Wall { rows, hopper: hopper - 'a', sacks: towns }
}
