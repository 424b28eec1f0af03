// Models for tests to start from. The polder is the one that README.md uses.
import json
import ./model { Basin, Code, Link, Model }

pub const polder_upload: Str = embed "../examples/polder.json"

pub fn polder() -> Model { json.parse(polder_upload).at("model").decode<Model>() }

// The basins b000 and up, with a dike between each two.
pub fn all_diked(count: Size) -> Model {
  var model = Model { levels: [0], basins: [] }
  for at in 0..count {
    id: Code = "b{at.zero_pad(3)}"
    for other in model.basins {
      model.links.push(Link {
        id: "{id}-{other.id}",
        kind: :barrier,
        from: id,
        to: other.id,
        protected: true,
      })
    }

    model.basins.push(Basin { id, area: 1, target_level: 0, storage: [1] })
  }

  model
}
