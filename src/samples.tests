// The model that README.md uses, for tests to start from.
import json
import ./model { Model }

pub const polder_upload: Str = embed "../examples/polder.json"

pub fn polder() -> Model { json.parse(polder_upload).at("model").decode<Model>() }
