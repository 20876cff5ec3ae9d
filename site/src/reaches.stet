// The twelve puzzles, in the order that the boats come to them on their way up the Thames.
import ./game { Game, Stroke }
import ./layout

// layout.stet explains the notation. `route` is the Swan Marker's own, and sets the par.
pub type Reach {
  pub readonly name: Text,
  pub readonly advice: Text,
  chart: Text,
  boats: Text,
  birds: Text,
  route: Text,
}

pub fn Reach.start(self) -> Game { Game(layout.lay_out(@chart, @boats, @birds)) }

pub fn Reach.best_route(self) -> List<Stroke> { layout.route(@route) }

// This counts the strokes without reading them, so it can't panic, and Ledger's claim can use it.
pub fn Reach.par(self) -> Int { @route.words().list().size }

pub fn Reach.adults(self) -> Int { @start().river.birds.count(bird => bird.is_adult) }

pub fn Reach.cygnets(self) -> Int { @start().river.birds.count(bird => not bird.is_adult) }

// The ledger goes by name, so two reaches with one name would have their birds counted together.
const are_names_distinct = Set.of(reaches.map(reach => reach.name)).size == reaches.size

pub proof fn each_reach_has_its_own_name() { claim are_names_distinct }

pub const reaches: List<Reach> = [
  Reach {
    name: "Sunbury",
    advice: "Row right until you block the mouth of the swans' bay. Then hold water for one stroke, while they're counted.",
    chart: """
      #....#####
      <<<<<<<<<<
      <<<<<<<<<<
      #.......##
      #####..###
      ####....##
      """,
    boats: "c4-d4",
    birds: "A:f5 A:f6 a:f4",
    route: "1:e4 1:f4 1:g4 hold",
  },
  Reach {
    name: "Shepperton",
    advice: "This bay is too wide for one boat. Bring one in from each side, so that the open water lies inside it.",
    chart: """
      ##########
      ....######
      <<<<<<<<<<
      <<<<<<<<<<
      ###....###
      ####...###
      """,
    boats: "c3-d3 g3-f3",
    birds: "A:e5 A:e4 a:e6 a:d5",
    route: "1:d4 1:e4 2:f4 2:g4 hold",
  },
  Reach {
    name: "Penton Hook",
    advice: "Resting birds drift round the bend. Keep your distance, and let the river bring them to you.",
    chart: """
      ###v<<<###
      ##.v<<^.##
      <<<<##^<<<
      <<<.##.^<<
      #...###..#
      ##..######
      """,
    boats: "b4-c4 c2-c3",
    birds: "A:e2 a:e1 a:f2",
    route: "hold hold 1:b3 1:c4 2:d3 hold",
  },
  Reach {
    name: "Runnymede",
    advice: "Wait until the family has drifted level with the bay, and then come at it from the far side.",
    chart: """
      ##...#####
      ##...##..#
      #........<
      <<<<<<<<<<
      <<<<<<<<..
      #####...##
      """,
    boats: "b5-b4 d5-e5",
    birds: "A:f4 A:e4 a:f5 a:g4",
    route: "hold 1:c4 2:e4 hold 2:e3 2:d3 hold",
  },
  Reach {
    name: "Windsor",
    advice: "There are two families here. While one boat keeps a pen shut, the other can get on with its work.",
    chart: """
      ##..######
      #...####..
      ##..<<<<<<
      <<<<<<..<<
      <<<###..##
      #####...##
      """,
    boats: "b5-b4 f3-g3",
    birds: "A:f4 a:g4 B:i3 b:j3",
    route: "hold 2:f4 1:c4 1:c3 2:g4 2:h4 1:d3 hold",
  },
  Reach {
    name: "Cookham",
    advice: "A big brood needs all three boats. No swan can squeeze between two corners that touch.",
    chart: """
      ##########
      ###....###
      <<<<<<<<<<
      <<<<<<<<<<
      ##......##
      ####...###
      """,
    boats: "c4-c5 f2-f3 i3-h3",
    birds: "A:g4 A:f4 a:e4 a:g3 a:f5",
    route: "hold 3:h4 2:f4 1:d5 2:e4 3:g4 hold",
  },
  Reach {
    name: "Marlow",
    advice: "These two families have mingled. Drive a boat between them, and send each to its own bank.",
    chart: """
      #####...##
      #...##..##
      #....<...<
      <<<<<<<<<<
      <<#..#.<<.
      ##...#####
      """,
    boats: "c4-c3 i5-h5",
    birds: "A:e4 A:d4 a:f4 B:f3 B:g3 b:e3",
    route: "1:d3 2:g5 1:d4 1:e4 2:g4 2:g3 2:h3 hold",
  },
  Reach {
    name: "Henley",
    advice: "An island is as good a wall as any bank. Shut both ends of a channel, and you have a pen.",
    chart: """
      ###....###
      <<<<<<<<<<
      <<<.##.^<<
      <<<.##.v<<
      #.^<<<<<.#
      ####..####
      """,
    boats: "c5-d5 g3-g4",
    birds: "A:i2 A:i3 a:j2 B:e5 b:f5 b:e6",
    route: "2:g5 hold 1:d4 2:g3 1:d3 1:d2 2:g2 hold",
  },
  Reach {
    name: "Sonning",
    advice: "A boat that lies still startles nobody, but a fleeing swan steers clear of it all the same.",
    chart: """
      ###...####
      ###...#..#
      #..<<<<<<<
      <<<<.#..<<
      <<<.##...#
      #..###...#
      """,
    boats: "a5-b5 i2-i3 g5-g4",
    birds: "A:d4 A:c4 a:d3 B:h6 B:h5 b:i5 b:g6",
    route: "1:c5 1:d5 1:d4 1:d3 1:e3 2:i4 2:h4 3:g3 hold",
  },
  Reach {
    name: "Mapledurham",
    advice: "There are three families and only two boats, but nothing says that families can't share a pen.",
    chart: """
      #..###..##
      #...#....#
      <<<<<<<<<<
      <<<<<<<<<<
      ###...#..#
      ####..####
      """,
    boats: "a3-b3 d2-d3",
    birds: "A:h3 a:g3 B:c1 b:c2 b:b1 C:i4 c:i5",
    route: "1:c3 hold 1:c4 1:d4 1:e4 1:f4 2:d4 2:c4 1:f3 2:d3 hold",
  },
  Reach {
    name: "Goring",
    advice: "Seven birds crowd one pool, and a pen has only eight squares. Close in gently from three sides.",
    chart: """
      #...####..
      <<<<<#v<<<
      <<<^<<<<<<
      #..^<<<..#
      ##.....###
      ####..####
      """,
    boats: "b4-c4 c2-d2 j3-i3",
    birds: "A:g4 A:g5 a:g3 a:f5 B:e6 b:f6 b:e5",
    route: "1:d4 1:d5 2:e2 2:e3 3:h3 3:g3 3:g4 hold",
  },
  Reach {
    name: "Abingdon",
    advice: "This is the last reach. Three families are left, and then the ledger can be closed for the year.",
    chart: """
      #...##...#
      ##..###..#
      #...<<...<
      <<<<<<<<<<
      <<.#...#..
      ####...###
      """,
    boats: "a4-b4 g6-g5 h4-i4",
    birds: "A:e5 A:e4 a:d4 B:h1 b:i1 b:g1 C:e3 c:f3",
    route: "1:c4 1:c3 1:d3 2:g4 1:e3 2:g3 1:e4 3:i3 hold",
  },
]
