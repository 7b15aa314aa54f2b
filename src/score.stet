// Judges a walk by its worst look.
import ./picture { Likeness }
import ./render
import ./splat { Splat }
import ./walk { Look, Walk }

pub data Scored { look: Look, likeness: Likeness }

fn likeness_of(look: Look, capture: [Splat], unpacked: [Splat]) -> Likeness {
  picture.likeness(render.draw(look.camera, capture), render.draw(look.camera, unpacked))
}

// Any score replaces having nothing in view, so such a look is chosen only if all are like it.
fn is_worse(a: Likeness, b: Likeness) -> Bool {
  match (a, b) {
    (:nothing_in_view, _) => false
    (_, :nothing_in_view) => true
    (:identical, _) => false
    (:decibels(_), :identical) => true
    (:decibels(x), :decibels(y)) => x < y
  }
}

// Returns the position of the worst score, or of the first if several tie.
fn find_worst(scores: [Likeness]) -> Size {
  require not scores.is_empty()

  var worst = 0
  for i, score in scores {
    if is_worse(score, scores[worst]) { worst = i }
  }

  worst
}

// No pictures are kept, since a walk may have thousands.
pub fn worst_look(route: Walk, capture: [Splat], unpacked: [Splat]) -> Scored {
  looks = route.looks()
  scores = looks.map(look => likeness_of(look, capture, unpacked))
  worst = find_worst(scores)
  Scored { look: looks[worst], likeness: scores[worst] }
}
