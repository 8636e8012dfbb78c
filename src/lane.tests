import ./game { Game }
import ./level { Level }
import ./layout { Layout, Room }
import ./parser

// Only the first cook is harmless. The others wait forever, go round in circles, break a rule and
// fail a need.
const source = """
  pot a 0
  tool knife
  ruined if a = 7
  cook Fine
    grab knife
    drop knife
  cook Stuck
    grab knife
    await a = 1
  cook Dizzy
    grab knife
    go to 2
  cook Salty
    grab knife
    a = 7
  cook Clumsy
    grab knife
    need a = 1
  """

const fine = 0
const stuck = 1
const dizzy = 2
const salty = 3
const clumsy = 4

// A visit for each cook, just before the move that shows what that cook is like.
fn visits_of(level: Level, layout: Layout) -> List<[u64; 1]> {
  List.filled_by(5, cook => {
    game = Game.replay(level, if cook < salty { [] } else { [CookId(cook)] }) catch _ {
      panic("the knife is free")
    }

    with_marks(layout.pack<1>(game.kitchen) else panic("it fits"), u8(1) << cook)
  })
}

// Makes a block's worth of harmless moves, except for these at these positions.
fn findings_with(exceptions: [(Int, Int)]) -> Findings {
  level = parser.parse(source)
  layout = Layout.new(level, Room {})
  choices = visits_of(level, layout)
  var visits = List.filled(block_size + 20, choices[fine]), lane = Lane.new<1>(level)
  for (at, cook) in exceptions { visits[at] = choices[cook] }
  lane.send(:make_moves, Machine.new(level, layout), Symmetry.ignored(), visits)
  lane.findings
}

test "a disaster is found wherever it falls in a block, or in the next" {
  expect findings_with([]).is_empty()
  for at in 0..block_size + 20 {
    expect findings_with([(at, stuck)]) == Findings { ruin: at }
    expect findings_with([(at, dizzy)]) == Findings { ruin: at }
    expect findings_with([(at, salty)]) == Findings { ruin: at }
    expect findings_with([(at, clumsy)]) == Findings { mishap: at }
  }
}

test "the first ruined kitchen counts, whether it's a deadlock or breaks a rule" {
  (first, second) = (each(stuck, dizzy, salty), each(stuck, dizzy, salty))
  expect findings_with([(3, first), (each(4, 40, block_size + 5), second)]).ruin == 3
}

test "later findings never hide earlier ones" {
  earlier = Findings { ruin: 1, mishap: 2, outgrown: 3 }
  var findings = copy earlier
  findings.add(each(Findings {}, Findings { ruin: 0, mishap: 0, outgrown: 0 }), 10)
  expect findings == earlier
}
