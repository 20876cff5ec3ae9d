// Sets out a river from the short notation that the reaches and the tests are written in.
import ./chart { Chart }
import ./game { Stroke }
import ./river { Boat, Family, River }
import ./square { square }

// A boat is written from stern to bow, as "a3-b3". A bird is its family's letter and its square,
// as "A:f2" for an adult or "a:f1" for a cygnet, which has to come after one of its parents.
pub fn lay_out(picture: Str, boats: Str, birds: Str) -> River {
  var river = River(Chart(picture))
  for word in boats.words() {
    river.add_boat(Boat { stern: square(word[..2]), bow: square(word[3..]) })
  }

  for word in birds.words() {
    letter = word[..1]
    family =
      Family.all.first_where(it => it.letter == letter.upper_ascii()) else panic("no such family")
    river.add_bird(family, letter == family.letter, square(word[2..]))
  }

  river
}

// A stroke is a boat's number and the square that it rows to, as "1:c3", or else "hold".
pub fn route(strokes: Str) -> List<Stroke> { strokes.words().list().map(stroke) }

fn stroke(word: Str) -> Stroke {
  if word == "hold" { return :hold }
  number = word[..1].to_int() else panic("no such boat")
  :row(number - 1, square(word[2..]))
}
