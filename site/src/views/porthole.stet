// A window on the two plates, as they are inside the radio.
import ../receiver
import ../rules/model { Model }
import ../rules/overlap { shared_metal, turned_plate }
import ../rules/plate { Plate }
import ../shelf
import ../workshop
import ./drawing { Shape }

// No plate reaches further than the blank does from the hole that it comes on.
fn radius_to_fit(model: Model) -> F64 {
  outlines = model.fixed_plate() + [turned_plate(Plate(model), 0)]
  corners = outlines.flat_map(outline => copy outline.corners)
  (corners.map(corner => corner.length()).max() else 0.0).ceil() + 6.0
}

pub view Porthole() {
  live radius = radius_to_fit(shelf.model)

  <svg
    id="porthole"
    viewBox="{-@radius} {-@radius} {2.0 * @radius} {2.0 * @radius}"
    role="img"
    aria-label="The moving plate, turned {receiver.angle}° across the fixed one"
  >
    for i, piece in shelf.model.fixed_plate() key i { <Shape class="fixed" outline={piece}/> }
    <Shape class="moving" outline={turned_plate(workshop.draft, receiver.angle)}/>
    for i, piece in shared_metal(workshop.draft, receiver.angle) key i {
      <Shape class="shared" outline={piece}/>
    }
    <circle r="6"/>
  </svg>
}
