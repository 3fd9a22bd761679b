// The numbered batches, from easiest to hardest.
import ./batch { Batch, Supply, Wall, pattern_of, wall_of }
import ./parts { design_of }
import ./puzzle { Puzzle }

fn level(
  title: Str,
  story: Str,
  wall: Wall,
  pattern: Str,
  size: Size,
  supply: Supply,
  solution: Str,
) -> Puzzle {
  batch = Batch { wall, pattern: pattern_of(pattern), size, supply }
  Puzzle.checked(title, story, batch, design_of(solution)) else panic("a wrong solution")
}

pub const puzzles: List<Puzzle> = [
  level(
    "Save the Date",
    "The first guests all live in Paris. Try `slide c1 left`, and then `run`.",
    wall_of(3, 'c', "P...."),
    pattern: "P",
    size: 4,
    supply: Supply { slides: 4 },
    solution: `c1/ b2/`,
  ),
  level(
    "Both Families",
    "Her side, his side, her side, his side. Try `flap c1 right`, and `trace 2`.",
    wall_of(3, 'c', ".P..M"),
    pattern: "MP",
    size: 6,
    supply: Supply { slides: 3, flaps: 1 },
    solution: `c1> d2\`,
  ),
  level(
    "Cousins Abroad",
    "Three towns now. Two streams can share a sack.",
    wall_of(4, 'd', ".P.M.T."),
    pattern: "MPTM",
    size: 8,
    supply: Supply { slides: 4, flaps: 3 },
    solution: `d1> c2< e3<`,
  ),
  level(
    "The Aunts in Paris",
    "One in four. `trace` with a cell, such as `trace d3`, lists what passes it.",
    wall_of(4, 'c', ".P.M."),
    pattern: "MMMP",
    size: 8,
    supply: Supply { slides: 3, flaps: 2 },
    solution: `c1> b2\ c3>`,
  ),
  level(
    "Far and Wide",
    "Four towns, and a long way to the corners.",
    wall_of(5, 'd', "P.M.S.T"),
    pattern: "PSMT",
    size: 8,
    supply: Supply { slides: 5, flaps: 3 },
    solution: `d1< c2/ e2\ b3< f3<`,
  ),
  level(
    "Two by Two",
    "A third flap would do it, but there's only a pocket. It swaps each pair.",
    wall_of(5, 'c', ".P.M."),
    pattern: "PPMM",
    size: 8,
    supply: Supply { slides: 4, flaps: 2, pockets: 1 },
    solution: `c1< b2U d2/ b3\ c4<`,
  ),
  level(
    "The Old Professor",
    "Only every eighth envelope is for Sydney.",
    wall_of(6, 'd', "..T.S.."),
    pattern: "TTTTTTTS",
    size: 16,
    supply: Supply { slides: 5, flaps: 4, pockets: 1 },
    solution: `d1< e2/ d3< e4/ d5<`,
  ),
  level(
    "Crossed Lines",
    "Four towns again, but someone has shuffled the envelopes. Paths may cross.",
    wall_of(5, 'd', "P.M.S.T"),
    pattern: "PMTS",
    size: 8,
    supply: Supply { slides: 7, flaps: 5, pockets: 1 },
    solution: `d1< c2< e2< d3< e4\ b5/ f5>`,
  ),
  level(
    "The First Waltz",
    "Flaps can't count to three. Luckily, the dance is only two bars long.",
    wall_of(6, 'd', ".P.M.T."),
    pattern: "PMT",
    size: 6,
    supply: Supply { slides: 5, flaps: 5, pockets: 1 },
    solution: `d1< e2/ d3> c4< d5\ e6<`,
  ),
  level(
    "A Fair Share",
    "The mothers took turns at taking turns.",
    wall_of(7, 'd', "..P.M.."),
    pattern: "PMMPMPPM",
    size: 16,
    supply: Supply { slides: 5, flaps: 3, pockets: 2 },
    solution: `d1< e2< d3U f3/ c4\ e4/ d5<`,
  ),
  level(
    "Afterthoughts",
    "Six for Paris, and then someone remembers the couple in Madrid.",
    wall_of(7, 'd', "..P.M.."),
    pattern: "PPPPPPMM",
    size: 16,
    supply: Supply { slides: 5, flaps: 4, pockets: 2 },
    solution: `d1< e2/ c3< d3< d4U e5/ d6< b7\`,
  ),
  level(
    "The Big Day",
    "Three and five, with only four flaps. The post goes at noon.",
    wall_of(7, 'd', "..S.T.."),
    pattern: "SSSTTTTT",
    size: 16,
    supply: Supply { slides: 5, flaps: 4, pockets: 2 },
    solution: `d1< e2< c3< d3U b4\ c5U c6\ d7< f7/`,
  ),
]
