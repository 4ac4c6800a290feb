// The fewest moves out of a room, from every position that can be reached in it.
//
// The last place has eleven million positions, which is too many to try while the player waits. But
// most of them differ only in dampness and the sequin. So the room is explored by the game's own
// rules with its puddles mopped up, and those two are put back by needs.stet.
import ./cube { Panel, meet }
import ./game { Game, Move }
import ./grid { Cell, Direction }
import ./hinges { Pair }
import ./needs { Goal, Landing, Needs }
import ./net { Spot }
import ./room { Room }

// All of a position that matters to the way out, apart from dampness and the sequin. The sets have
// a bit for each member, which is quick to hash and ignores the order that they came in.
data Stance {
  base: Spot,
  is_flat: Bool,
  hinges: u32,
  open_gates: u8,
  tools_taken: u64,
  tape_left: Int,
}

fn Stance.of(game: Game, tool_cells: [Cell]) -> Stance {
  body = game.armadillo
  Stance {
    base: body.base,
    is_flat: body.is_flat,
    hinges: u32(body.hinges.pairs.sum(pair => 1 << (6 * Int(pair.low) + Int(pair.high)))),
    open_gates: u8(game.open_gates.sum(shape => 1 << Int(shape))),
    tools_taken: taken_among(tool_cells, game),
    tape_left: game.tape_left(),
  }
}

fn taken_among(cells: [Cell], game: Game) -> u64 {
  var taken: u64 = 0
  for at, cell in cells {
    if game.tile(cell) is :floor { taken |= u64(1) << at }
  }

  taken
}

// A way out, which is open to any armadillo that meets its needs.
data Way { move_count: u32, needs: Needs }

// A move that leads to a stance. `from` is the position in the map of the stance that it's made in.
data Link { from: u32, taped: Pair? }

data Node { is_exit: Bool, landing: Landing, links: List<Link> = [] }

pub type Chart {
  pub readonly room: Frozen<Room>,
  tool_cells: List<Cell>,
  // Each stance's ways are in order of length. One that has none is left out.
  ways: Map<Stance, List<Way>>,
}

pub fn Chart.of(room: Frozen<Room>) -> Chart {
  claim result.room == room

  tool_cells = room.cells_with(:item(:scissors)) + room.cells_with(:item(:tape))
  nodes = explore(room, tool_cells)
  var ways = Map<Stance, List<Way>>()
  for at, found in ways_out(nodes) {
    if not found.is_empty() { ways[nodes.key_at(at)] = found }
  }

  Chart { room, tool_cells, ways }
}

// Returns none if there's no way. The game has to have been played from this room's start.
pub fn Chart.fewest_moves(self, game: Game, goal: Goal) -> Size? {
  ways = try @ways.get(Stance.of(game, @tool_cells))
  shortest = try ways.first_where(way => way.needs.are_met(game, goal))
  shortest.move_count
}

const steps: List<Move> = Direction.all.map(direction => Move.go(direction))
  + [Move.unfold]
  + Panel.all.map(panel => Move.curl_on(panel))

// Every move that might be accepted, in the order that a nudge prefers them.
pub fn moves_to_try(game: Game) -> List<Move> {
  var moves = copy steps
  if game.hinge_work_refusal() is not none { return moves }
  hinged = game.armadillo.hinges.pairs
  tapeable = hinges.all_pairs.filter(pair => meet(pair.low, pair.high) and not hinged.has(pair))
  for cut in hinges.all_pairs.filter(pair => hinged.has(pair)) {
    for taped in tapeable { moves.push(:move_hinge(cut, taped)) }
  }

  moves
}

// Finds every stance that an armadillo could reach if it never got damp, and the moves between
// them.
fn explore(room: Room, tool_cells: [Cell]) -> Map<Stance, Node> {
  var nodes = Map<Stance, Node>(), waiting = Deque<(u32, Game)>()
  start = Game.start(room.without_puddles())
  nodes[Stance.of(start, tool_cells)] = Node {
    is_exit: false,
    landing: Landing.of(room, start.armadillo),
  }

  waiting.push_back((0, start))
  while waiting.pop_front() is some((from, game)) {
    for move in moves_to_try(game) {
      next = game.after(move) catch _ { continue }
      stance = Stance.of(next, tool_cells)
      link = Link { from, taped: if move is :move_hinge(_, taped) { taped } else { none } }
      if edit nodes.get(stance) is some(known) {
        known.links.push(link)
        continue
      }

      landing = Landing.of(room, next.armadillo)
      if landing.spoils_paint() { continue }
      is_exit = next.is_won()
      if not is_exit { waiting.push_back((u32(nodes.size), next)) }
      nodes[stance] = Node { is_exit, landing, links: [link] }
    }
  }

  nodes
}

// Returns each stance's ways out, by following the moves backward from the exit, shortest first.
fn ways_out(nodes: Map<Stance, Node>) -> List<List<Way>> {
  var ways = List.filled(nodes.size, List<Way>()), waiting = Deque<(u32, Way)>()
  for at in 0..nodes.size {
    if not nodes.value_at(at).is_exit { continue }
    arrival = Way { move_count: 0, needs: Needs.at_exit() }
    ways[at].push(arrival)
    waiting.push_back((u32(at), arrival))
  }

  while waiting.pop_front() is some((at, rest)) {
    node = nodes.value_at(at)
    before = rest.needs.before_landing(node.landing) else continue
    for link in node.links {
      needs = if link.taped is some(taped) { before.before_taping(taped) } else { before }

      // This way is no use if one that's at least as short needs no more.
      if ways[link.from].any(known => needs.cover(known.needs)) { continue }
      way = Way { move_count: rest.move_count + 1, needs }
      ways[link.from].push(way)
      waiting.push_back((link.from, way))
    }
  }

  ways
}
