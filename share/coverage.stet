// Which stakes a revision of the drawings covers.
import ./points { Run }

// "Every kind" and "the whole job" aren't lists, so that they include whatever is added later.
pub type Kinds = every_kind | chosen(ids: List<Text>)
pub data Part { run: Run, kinds: Kinds }
pub type Coverage = whole_job | parts(list: List<Part>)

// Where it covers this kind of stake. The runs may overlap.
pub fn Coverage.runs_for(self, kind_id: Str) -> List<Run> {
  :parts(parts) = self else return [Run { first: 0, last: 99_999 }]
  parts.filter(part => part.kinds.has(kind_id)).map(part => part.run)
}

fn Kinds.has(self, kind_id: Str) -> Bool {
  :chosen(ids) = self else return true
  ids.has(kind_id)
}
