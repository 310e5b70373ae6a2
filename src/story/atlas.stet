// What the story's JSON file says of each row. README.md has the fields.
import json { Json }
import ../catalog { Build }
import ../story { Scene }
import ../vegetable { Pair }
import ./grid

data Animation { name: Text, row: Int, loops: Bool, straggler: Text, rescuer: Text }

pub data StoryAtlas is Json { animations: List<Animation> }

fn animation(pair: Pair, sinker: Build, scene: Scene) -> Animation {
  Animation {
    name: "{scene.name}_{Int(sinker) + 1}",
    row: grid.row_of(sinker, scene),
    loops: scene.is_loop,
    straggler: pair.of(sinker).variety,
    rescuer: pair.of(sinker.other()).variety,
  }
}

pub fn describe(pair: Pair) -> StoryAtlas {
  StoryAtlas {
    animations: Build.all.flat_map(
      sinker => Scene.all.map(scene => animation(pair, sinker, scene))
    ),
  }
}
