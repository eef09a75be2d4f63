// The hints, which are scratches that the maker left on the blank.
import ../shelf
import ./drawing { Line, translate }

pub view Scribes() {
  for i, snip in shelf.scribes key i {
    <Line class="shade" from={snip.from} to={snip.to}/>
    <Line class="scribe" from={snip.from} to={snip.to}/>
  }
  if not shelf.scribes.is_empty() and shelf.model.holes().size > 1 {
    <g class="makers-hole" transform={translate(shelf.dial.maker.spindle())}>
      <circle class="shade" r="7"/>
      <circle class="scribe" r="7"/>
    </g>
  }
}
