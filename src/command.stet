// Reads a line that the player typed.
import ./parts { Cell, Design, Kind, Part, Side, parse_cell, parse_fitting }
import ./surprise_request { Request }

pub type Command =
  | fit(Design)
  | remove(List<Cell>)
  | clear
  | undo
  | show
  | run
  | trace_envelope(Int)
  | trace_cell(Cell)
  | drop(Int)
  | hint
  | best
  | batches
  | play(Int)
  | next
  | surprise(Request?)
  | help
  | quit

pub data NotUnderstood { advice: Text }

pub const help = """
  Get every envelope from the hopper V to its own sack, with as few parts as you
  can. Envelopes fall one at a time, and no part can read an address.

    / \\  A slide moves each envelope one column to its side.
    < >  A flap does that too, and then flips to point the other way.
    U    A pocket holds one envelope. The next knocks it loose and falls through
         ahead of it, which leaves the pocket empty.

  Build  slide c2 left, flap c2 right, pocket c2    fit a part
         c1< b2U d2/        fit several, by their symbols
         remove c2 d3       take parts down
         clear, undo, show  empty the wall, take back a change, or look again
         best               put back your best design
  Try    run                drop the whole batch, and score it
         trace 3            follow the third envelope
         trace c2           list what leaves a cell, in order
         drop 3             see the flaps and pockets after three envelopes
         hint               learn one step toward a design at par
  Go     batches            list the batches and your scores
         play 3, next       go to another batch
         surprise           make up a batch (`surprise 42` is always the same)
         surprise 42 8      the same, with only its first 8 envelopes
         help, quit

  Start the game with `--save FILE` to keep your work between sittings.
  """

table lone_word(word: Str) -> Command? {
  "clear"          => :clear
  "undo"           => :undo
  "show"           => :show
  "run"            => :run
  "hint"           => :hint
  "best"           => :best
  "batches"        => :batches
  "next"           => :next
  "help" or "?"    => :help
  "quit" or "exit" => :quit
  else             => none
}

table side_named(word: Str) -> Side? {
  "left" or "l"  => :left
  "right" or "r" => :right
  else           => none
}

fn usage(example: Str) -> NotUnderstood {
  NotUnderstood { advice: "Write it like this: {example}" }
}

fn named_fitting(kind: Kind, words: [Str]) -> Design? {
  part: Part = match (kind, words) {
    (:slide, [_, side]) => :slide(try side_named(side))
    (:flap, [_, side]) => :flap(try side_named(side))
    (:pocket, [_]) => :pocket
    else => return none
  }

  Map.of_pairs([(try parse_cell(words[0]), part)])
}

fn one_number(words: [Str]) -> Int? {
  [word] = words else return none
  word.to_int()
}

fn named_surprise(words: [Str]) -> Request {
  surprise_request.parse(words) catch mistake {
    fail match mistake {
      :malformed => usage("surprise 42")
      :out_of_range => NotUnderstood { advice: surprise_request.count_range }
    }
  }
}

// Returns none for a blank line.
pub fn parse(line: Str) -> Command? {
  lower = line.lower_ascii()
  words = lower.words().list()
  verb = try words.first()
  rest = words[1..]

  if lone_word(verb) is some(command) {
    if not rest.is_empty() { fail usage(verb) }
    return command
  }

  match verb {
    "slide" => :fit(named_fitting(:slide, rest) else fail usage("slide c2 left"))
    "flap" => :fit(named_fitting(:flap, rest) else fail usage("flap c2 right"))
    "pocket" => :fit(named_fitting(:pocket, rest) else fail usage("pocket c2"))
    "remove" => {
      cells = rest.filter_map(parse_cell)
      if cells.is_empty() or cells.size < rest.size { fail usage("remove c2") }
      :remove(cells)
    }
    "trace" => if rest is [word] and parse_cell(word) is some(cell) {
      :trace_cell(cell)
    } else {
      :trace_envelope(one_number(rest) else fail usage("trace 3, or trace c2"))
    }
    "drop" => :drop(one_number(rest) else fail usage("drop 3"))
    "surprise" if rest.is_empty() => :surprise(none)
    "surprise" => :surprise(named_surprise(rest))
    "play" => :play(one_number(rest) else fail usage("play 3"))
    else => {
      fittings = words.filter_map(parse_fitting)
      if fittings.is_empty() {
        fail NotUnderstood { advice: "That isn't a command. Try `help`." }
      }

      if fittings.size < words.size { fail usage("c1< b2U d2/") }
      :fit(Map.of_pairs(fittings))
    }
  }
}
