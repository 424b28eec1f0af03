// A drainage model: basins, and everything that's attached to them. All amounts are exact decimals.
import json { Json }
import sql { Row }

// The modeler's own name for a part of a model. It's safe to put in a URL's path.
pub type Code = Text
  where is_code(it), "must be 1 to 64 letters, digits and ._-, and not start with a dot"

fn is_code(text: Str) -> Bool {
  1 <= text.size <= 64
    and not text.starts_with(".")
    and text.bytes.all(c => c is 'a'..='z' | 'A'..='Z' | '0'..='9' | '.' | '_' | '-')
}

pub type Meters = Decimal(3)
pub type SquareMeters = Decimal(2)
pub type CubicMeters = Decimal(3)
pub type CubicMetersPerSecond = Decimal(6)
pub type Millimeters = Decimal(3)

// These two bound a whole model's totals as well as one basin's, so any of its basins can be added
// together. They keep amounts to 15 digits, which a client's floats can hold.
pub const max_total_area: SquareMeters = 1_000_000_000_000
pub const max_total_volume: CubicMeters = 1_000_000_000_000

pub type Level = Meters where -10_000 <= it <= 10_000
pub type Area = SquareMeters where 0 < it <= max_total_area
pub type Volume = CubicMeters where 0 <= it <= max_total_volume
pub type Capacity = CubicMetersPerSecond where 0 <= it <= 1_000_000
pub type Depth = Millimeters where 0 <= it <= 100_000

pub data Basin is Json, Row {
  id: Code,
  area: Area,
  target_level: Level,
  storage: List<Volume>,  // The water that it holds at each of the model's levels.
}

pub type LinkKind = channel | pump | barrier
pub LinkKind is Json
pub LinkKind is Row

// A pump moves water from `from` to `to`. A barrier has to say whether it's protected, since a
// default could let a merge through by mistake.
pub data Link {
  id: Code,
  kind: LinkKind,
  from: Code,
  to: Code,
  capacity: Capacity? = none,
  protected: Bool? = none,
}

pub Link is Json

pub Link is Row {
  from as "from_basin"
  to as "to_basin"
}

pub fn Link.is_protected(self) -> Bool { @protected == true }

pub fn Link.is_inside(self, group: Set<Code>) -> Bool { group.has(@from) and group.has(@to) }

pub data Gauge is Json, Row { id: Code, basin: Code }

pub type Count = Int where 1 <= it <= 1_000_000
pub data Scenario is Json, Row { id: Code, step_minutes: Count, steps: Count }

// The rain of one scenario on some or all of a basin's land. It has an area of its own so that it's
// still the same water once its basin is part of a larger one.
pub data Rain is Json, Row {
  scenario: Code,
  basin: Code,
  area: Area,
  depths: List<Depth>,  // One for each of the scenario's steps.
}

pub data Model is Json {
  levels: List<Level>,
  basins: List<Basin>,
  links: List<Link> = [],
  gauges: List<Gauge> = [],
  scenarios: List<Scenario> = [],
  rainfall: List<Rain> = [],
}

// Returns these basins and all that's attached to them, as `store.load_part` would.
pub fn Model.part(self, ids: Set<Code>) -> Model {
  Model {
    levels: @levels,
    basins: @basins.filter(basin => ids.has(basin.id)),
    links: @links.filter(link => ids.has(link.from) or ids.has(link.to)),
    gauges: @gauges.filter(gauge => ids.has(gauge.basin)),
    scenarios: @scenarios,
    rainfall: @rainfall.filter(rain => ids.has(rain.basin)),
  }
}

// Returns the model's JSON with no zeros at the end of a number's decimals. `json.encode` writes
// every place, which can make a model too large to upload again.
pub fn Model.shortest_json(self) -> Text {
  var out = List<u8>(), is_in_string = false, is_in_decimals = false
  for byte in json.encode(self).bytes {
    if is_in_decimals and not byte.is_digit() {
      while out.last() == '0' { _ = out.pop() }
      if out.last() == '.' { _ = out.pop() }
      is_in_decimals = false
    }

    // An id can look like a number, but it can't have a quote in it.
    if byte == '"' { is_in_string = not is_in_string }
    if byte == '.' and not is_in_string { is_in_decimals = true }
    out.push(byte)
  }

  out.into_text() else panic("only zeros and points were removed")
}
