// The classes of vehicle that each batch is checked for.
import json { Json }
import sql { Row }

pub table Vehicle | height_cm: Int {
  car             | 200
  van             | 270
  bus             | 340
  truck           | 400
}

pub Vehicle is Json
pub Vehicle is Row
