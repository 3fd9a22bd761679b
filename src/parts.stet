// The parts, and the cells of the wall that they're fitted to.

pub table Side | step: Int {
  left         | -1
  right        | 1
}

pub fn Side.opposite(self) -> Side {
  if self == :left { :right } else { :left }
}

pub type Kind = slide | flap | pocket

// A flap's side is where it sends the next envelope.
pub type Part = slide(Side) | flap(Side) | pocket

// Don't reorder or add to these. A surprise draws its parts from here by position, so this list
// decides what every seed deals, and so what old save files mean. test/run.sh pins that. The solver
// tries them in this order too, which decides the design that a surprise's hints lead to.
pub const all_parts: List<Part> = [
  :flap(:left),
  :flap(:right),
  :slide(:left),
  :slide(:right),
  :pocket,
]

pub fn Part.kind(self) -> Kind {
  match self {
    :slide(_) => :slide
    :flap(_) => :flap
    :pocket => :pocket
  }
}

pub fn Part.symbol(self) -> Text {
  match self {
    :slide(:left) => "/"
    :slide(:right) => "\\"
    :flap(:left) => "<"
    :flap(:right) => ">"
    :pocket => "U"
  }
}

// Both count from 0, at the top left. The player calls that cell a1.
pub data Cell { row: Int, column: Int }

pub fn column_name(column: Int) -> Char {
  require 0 <= column < 26

  Char('a' + u8(column))
}

pub fn Cell.name(self) -> Text { "{column_name(@column)}{@row + 1}" }

// Reads a name such as "c2". The cell needn't be on any wall.
pub fn parse_cell(word: Str) -> Cell? {
  letter = (try word.get(0)).lower_ascii()
  if letter is not 'a'..='z' { return none }
  number = try Size.of(try word.bytes[1..].parse_digits(10))
  Cell { row: number - 1, column: letter - 'a' }
}

pub type Design = Map<Cell, Part>

// Reads a cell's name followed by a part's symbol, such as "c2<".
pub fn parse_fitting(word: Str) -> (Cell, Part)? {
  lower = word.lower_ascii()
  for part in all_parts {
    if lower.strip_suffix(part.symbol().lower_ascii()) is some(name) {
      return (try parse_cell(name), part)
    }
  }

  none
}

// For designs that are written in the source, such as "c1< b2U".
pub fn design_of(shorthand: Str) -> Design {
  Map.of_pairs(shorthand.words().map(word => parse_fitting(word) else panic("a mistyped design")))
}

// Lists the parts from the top row down, and from left to right.
pub fn in_reading_order(design: Design) -> List<(Cell, Part)> {
  design.map((cell, part) => (cell, part)).sorted_by(((cell, _)) => (cell.row, cell.column))
}

pub fn shorthand(design: Design) -> Text {
  in_reading_order(design).map(((cell, part)) => cell.name() + part.symbol()).join(" ")
}
