// The rules again, written slowly and plainly, to compare with the game on random strokes.
import math { tau }
import ./game { Game, Stroke }
import ./reaches { reaches }
import ./river { Boat, Family, River }
import ./square { Square }

// All that can be reached in so many steps, found by growing a set.
fn spread(from: Square, steps: Int, is_open: fn(Square) -> Bool) -> List<Square> {
  var region: List<Square> = [from]
  for _ in 0..steps {
    for next in region.flat_map(square => square.neighbors()) {
      if not region.has(next) and is_open(next) { region.push(next) }
    }
  }

  region
}

fn degrees_clockwise(from: Square, to: Square) -> Int {
  turns = F64(to.y - from.y).atan2(F64(to.x - from.x)) / tau
  (turns * 360.0).round().to_int_clamped(-360, 360).floor_mod(360)
}

data Model { river: River, boats: List<Boat>, places: List<Square> }

fn Model.hulls(self) -> List<Square> { @boats.flat_map(boat => [boat.bow, boat.stern]) }

fn Model.is_free(self, square: Square) -> Bool {
  @river.chart.is_water(square) and not (@hulls() + @places).has(square)
}

fn gap(square: Square, others: [Square]) -> Int {
  others.map(other => (other.x - square.x).abs() + (other.y - square.y).abs()).sorted()[0]
}

fn Model.swim(edit self, bird: Int, cost: fn(Square) -> Int) {
  from = copy @places[bird]
  options = spread(from, 2, square => @is_free(square))
  @places[bird] =
    options.sorted_by(to => (cost(to), gap(to, [from]), degrees_clockwise(from, to)))[0]
}

fn Model.play(edit self, stroke: Stroke) {
  birds = copy @river.birds
  by_tag = List.filled_by(birds.size, i => i).sorted_by(i => birds[i].tag())
  var resting = copy by_tag
  if stroke is :row(boat, to) {
    stern = [@boats[boat].bow, @boats[boat].stern].sorted_by(end => gap(end, [to]))[0]
    @boats[boat] = Boat { bow: to, stern }
    hulls = @hulls()
    startled = resting.filter(i => birds[i].is_adult and gap(@places[i], [to, stern]) <= 2)
    for i in startled { @swim(i, square => -gap(square, hulls)) }
    resting.retain(i => not startled.has(i))
  }

  for i in by_tag {
    adults = List.filled_by(birds.size, j => j).filter(j => birds[j].is_adult)
    parents = adults.filter(j => birds[j].family == birds[i].family).map(j => @places[j])
    if gap(@places[i], parents) > 1 {
      @swim(i, square => gap(square, parents))
      resting.retain(other => other != i)
    }
  }

  for _ in birds {
    for i in copy resting {
      if @river.chart.downstream_of(@places[i]) is some(to) and @is_free(to) {
        @places[i] = to
        resting.retain(other => other != i)
      }
    }
  }
}

fn Model.is_penned(self, family: Family) -> Bool {
  members = List.filled_by(@places.size, i => i).filter(i => @river.birds[i].family == family)
  hulls = @hulls()
  water = spread(@places[members[0]], 8, it => @river.chart.at(it) != :bank and not hulls.has(it))
  water.size <= 8 and water.all(it => 0 <= it.x < 10) and members.all(i => water.has(@places[i]))
}

// Random strokes seldom close a pen, so each game begins with part of the reach's own route.
test "the game agrees with the model" (which: u8, head_start: u8, picks: List<u8>) {
  set_time_limit(120s)
  reach = reaches[Int(which) % reaches.size]
  opening = reach.best_route()[..Int(head_start) % reach.par()]
  var game = reach.start()
  var model = Model { river: game.river, boats: game.river.boats, places: game.river.places }
  var strokes_penned = [0; 3]
  for turn in 0..opening.size + picks.size {
    allowed = game.allowed_strokes()
    stroke = opening.get(turn) else allowed[Int(picks[turn - opening.size]) % allowed.size]
    game.play(stroke)
    model.play(stroke)
    expect game.river.boats == model.boats and game.river.places == model.places

    for family in game.families() {
      edit run = strokes_penned[Int(family)]
      if run < 2 {
        run = if model.is_penned(family) { run + 1 } else { 0 }
      }

      expect game.standing(family).name == ["loose", "penned", "counted"][run]
    }
  }
}
