// What a map is made of.
import json { Json }
import sql { Row }

const name_bytes =
  ascii_set_where(c => c is 'a'..='z' | 'A'..='Z' | '0'..='9' | '-' | '_' | '.' | ':')

// The id of a segment, a junction, a turn rule or an address. Editors choose these.
pub type Name = Text
  where 1 <= it.size <= 64 and it.bytes.all(byte => name_bytes.has(byte)),
    "must be 1 to 64 letters, digits or - _ . :"

pub type Centimeters = Int where it >= 1

// A stretch of road between two junctions. A one-way segment is driven from `from` to `to`.
pub data Segment {
  id: Name,
  from: Name,
  to: Name,
  is_one_way: Bool = false,
  is_main: Bool = false,
  max_height_cm: Centimeters? = none,
}

pub Segment is Json

pub Segment is Row {
  from as "from_junction"
  to as "to_junction"
}
