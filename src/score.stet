// Judges a walk by its worst look.
import ./picture { Likeness }
import ./render
import ./splat { Splat }
import ./walk { Look, Walk }

pub data Scored { look: Look, likeness: Likeness }

fn likeness_of(look: Look, room: [Splat], unpacked: [Splat]) -> Likeness {
  picture.likeness(render.draw(look.camera, room), render.draw(look.camera, unpacked))
}

// Any score replaces having nothing in view, so such a look is chosen only if all are like it.
fn is_worse(a: Likeness, b: Likeness) -> Bool {
  match (a, b) {
    (:nothing_in_view, _) => false
    (_, :nothing_in_view) => true
    (:identical, _) => false
    (:decibels(_), :identical) => true
    (:decibels(x), :decibels(y)) => x < y
  }
}

// `worst` has decibels if `other` has, and no more of them. It's in view if `other` is.
spec fn is_as_bad(worst: Likeness, other: Likeness) -> Bool {
  match other {
    :nothing_in_view => true
    :identical => worst is :identical | :decibels(_)
    :decibels(theirs) => worst is :decibels(least) and not (theirs < least)
  }
}

// Returns the position of the worst score, or of the first if several tie.
fn find_worst(scores: [Likeness]) -> Size {
  require not scores.is_empty()
  claim result < scores.size
  claim every score in scores { is_as_bad(scores[result], score) }
  claim every i in 0..result { scores[i] != scores[result] }

  var worst = 0
  for i, score in scores {
    if is_worse(score, scores[worst]) { worst = i }
  }

  worst
}

// No pictures are kept, since a walk may have thousands.
pub fn worst_look(walk: Walk, room: [Splat], unpacked: [Splat]) -> Scored {
  // The score is that of the look that's named, and no look of the walk has a worse one.
  claim identical(result.likeness, likeness_of(result.look, room, unpacked))
  claim every look in walk.looks() {
    is_as_bad(result.likeness, likeness_of(look, room, unpacked))
  }

  // It's the first of the walk's looks to have that score.
  claim any i in 0..walk.looks().size {
    identical(result.look, walk.looks()[i]) and every k in 0..i {
      likeness_of(walk.looks()[k], room, unpacked) != result.likeness
    }
  }

  looks = walk.looks()
  scores = looks.map(look => likeness_of(look, room, unpacked))
  worst = find_worst(scores)
  Scored { look: looks[worst], likeness: scores[worst] }
}
