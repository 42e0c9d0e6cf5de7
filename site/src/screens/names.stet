// Ways to show a place's name.
import ../desk
import ../rules/gazetteer { Level, PlaceId }
import ../rules/likeness

// Draws a name, with the letters marked that another spelling doesn't have.
pub view Compared(name: Str, other: Str) {
  <bdi>
    for at, piece in likeness.compare(name, other) key at {
      if piece.is_different { <mark>{piece.text}</mark> } else { {piece.text} }
    }
  </bdi>
}

// Returns the names from the province down to this place, as in "Darwan › Shorab".
pub fn path(place: PlaceId?) -> Text {
  Level.all.map(level => desk.list.name_at(place, level)).filter(name => name != "").join(" › ")
}
