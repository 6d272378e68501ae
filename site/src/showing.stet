// How a saved picture differs from the stage. Both are a Portrait, and this is all that they don't
// share. So a walk and Parts are saved just as they're shown.
import ./animal { Animal }
import ./arrival { arrival_seconds }
import ./drawing { Stroke }
import ./family { Family }
import ./hand
import ./likeness { Pinned, pin_strokes }
import ./motion
import ./portrait { Portrait }
import ./scene
import ./sheet
import ./tools

// The stage shows whatever is under way.
pub view OnStage(animal: Animal, family: Family) {
  <Portrait
    animal={animal}
    family={family}
    view={motion.view}
    dry={@dry_strokes}
    wet={@wet_strokes}
    dry_scenery={hand.dry_scenery}
    wet_scenery={hand.wet_scenery}
    arrived_seconds={motion.arrived_seconds}
    jump={motion.jump}
    is_faded={tools.is_scenery_on}
  />
}

// A picture has the drawing as it stands, framed as it will be, with no line or rub under way.
// Everyone has arrived, and nobody is jumping or faded.
pub view InPicture(animal: Animal, family: Family) {
  <Portrait
    animal={animal}
    family={family}
    view={scene.framing}
    dry={@sheet_strokes}
    wet={[]}
    dry_scenery={sheet.scenery}
    wet_scenery={[]}
    arrived_seconds={arrival_seconds}
    jump={none}
    is_faded={false}
  />
}

live dry_strokes = pinned(hand.dry_strokes)
live wet_strokes = pinned(hand.wet_strokes)
live sheet_strokes = pinned(sheet.animal_strokes)

fn pinned(strokes: [Stroke]) -> List<Pinned> {
  pin_strokes(strokes, scene.animal?.lattice else return [])
}
