// Which stakes a revision of the drawings covers.
import ./points { Point, Run }

// "Every kind" and "the whole job" aren't lists, so that they include whatever is added later.
pub type Kinds = every_kind | chosen(ids: List<Text>)
pub data Part { run: Run, kinds: Kinds }
pub type Coverage = whole_job | parts(list: List<Part>)

// Where it covers this kind of stake. The runs may overlap.
pub fn Coverage.runs_for(self, kind_id: Str) -> List<Run> {
  claim every point: Point {
    (any run in result { run.has(point) }) == @covers(kind_id, point)
  }

  :parts(parts) = self else return [Run { first: 0, last: 99_999 }]
  parts.filter(part => part.kinds.has(kind_id)).map(part => part.run)
}

fn Kinds.has(self, kind_id: Str) -> Bool {
  :chosen(ids) = self else return true
  ids.has(kind_id)
}

// This is apart from the code above, so that a slip there would break the claims.
pub spec fn Coverage.covers(self, kind_id: Str, point: Point) -> Bool {
  opaque

  :parts(parts) = self else return true
  any part in parts {
    part.run.first <= point <= part.run.last and match part.kinds {
      :every_kind => true
      :chosen(ids) => any id in ids { id == kind_id }
    }
  }
}
