// What's made of a finish.
import ./charted { longest_route }
import ./commentary { against_mark, against_par }
import ./shelf { most_listed }

// `mark` is as it stood before the finish. The last three kinds aren't entered anywhere.
pub type Verdict =
  | against_par(par: Int)
  | against_mark(mark: Int)
  | sets_mark
  | too_long
  | no_room
  | removed

// These follow "4 birds in 9 strokes, ".
pub fn Verdict.words(self, strokes: Int) -> Text {
  match self {
    :against_par(par) => against_par(strokes, par)
    :against_mark(mark) => against_mark(strokes, mark)
    :sets_mark => "which sets the mark"
    :too_long => "but it takes {longest_route} or fewer to be listed, so this stays a draft"
    :no_room => "but your list is full at {most_listed} reaches, so this stays a draft"
    :removed => "but this reach has been removed"
  }
}
