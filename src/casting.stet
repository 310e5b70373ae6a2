// A companion's part, which is the same kind of thing in an act of the story and in a solo move.
import ./direction { Cue }
import ./pool { Foot }
import ./pose { Stance }
import ./story { ActFrame, Role }
import ./vegetable { Vegetable }

// `steps` has what becomes of each foot in every frame of the part. A solo move is a piece of an
// act, so a part may `start` partway through one.
pub data Part { runner: Vegetable, role: Role, start: ActFrame, steps: [List<Foot>; 2] }

// `frame` counts from the start of the part.
pub fn Part.stance(self, cue: Cue, frame: Size) -> Stance {
  pose.stand(@runner, @role, cue, [@steps[0][frame], @steps[1][frame]], @start + frame)
}
