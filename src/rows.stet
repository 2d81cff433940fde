// The rows that are saved. rules.stet says how they may change.
import server/store
import ../share/alphabet { Span }
import ../share/terms { Entries, Lines, VolumeTerms }

// Until a volume is opened it's only a plan. `shared_out` is the sum of its stretches' allowances.
pub data Volume { terms: VolumeTerms, shared_out: Int = 0, is_open: Bool = false }
  where not is_open or shared_out == terms.total

pub data Stretch {
  volume_id: Text,
  span: Span,
  editor_id: Text,
  entries: Entries,
  allotted: Lines,  // by the chief, in the plan
}

pub fn Stretch.allowance(self) -> Int { @allotted }

pub data StretchIndexes { volume: store.Index<Text>, editor: store.Index<Text> }

pub StretchIndexes is store.Indexes<Text, Stretch> {
  fn add_keys(edit self, _id: Text, stretch: Stretch) {
    @volume.add(stretch.volume_id)
    @editor.add(stretch.editor_id)
  }
}
