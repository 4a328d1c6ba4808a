// Writes the small studies that tests give to the tool, as JSON. A test names only what it changes.
// The parts are JSON too, so that a test can write a mistake into any of them.

// By default it's a year of a calm, one-layer ocean, with few trials.
pub data Sketch {
  from: Text = "2000-01",
  to: Text = "2000-12",
  feedback: F64 = 1.2,
  layers: List<Text> = [layer(50.0, 2e-4)],
  glaciers: List<Text> = [],
  scenarios: List<Text> = [calm],
  eruptions: List<Text> = [],
  land_water: List<Text> = [],
  missions: List<Text> = [],
  detection: Text? = `{"trials": 20, "threshold_trials": 19}`,
  analyses: List<Text> = [],
}

// One mission measures the whole year.
pub const one_year = Sketch { missions: [mission("a", "2000-01", "2000-12")] }

// Optional fields are left out if they're empty, as a user would leave them out.
pub fn Sketch.json(self) -> Text {
  ocean = object([field("mixing_cm2_per_s", 1), field("layers", array(@layers))])
  planet = object([
    field("feedback_w_per_m2_k", @feedback),
    field("ocean", ocean),
    optional_list("glaciers", @glaciers),
  ])

  object([
    field("period", months(@from, @to)),
    field("planet", planet),
    field("scenarios", array(@scenarios)),
    optional_list("eruptions", @eruptions),
    optional_list("land_water", @land_water),
    optional_list("missions", @missions),
    @detection.map(plan => field("detection", plan)),
    optional_list("analyses", @analyses),
  ])
}

pub fn layer(thickness_m: F64, expansion_per_k: F64) -> Text {
  object([field("thickness_m", thickness_m), field("expansion_per_k", expansion_per_k)])
}

// `heating` has each point's month and watts per square metre.
pub fn scenario(name: Str, heating: [(Str, F64)]) -> Text {
  points = heating.map(((month, w_per_m2)) => {
    object([field("month", quoted(month)), field("w_per_m2", w_per_m2)])
  })

  object([field("name", quoted(name)), field("heating", array(points))])
}

pub const calm: Text = scenario("calm", [("2000-01", 0.0)])

// Heating that rises from nothing in 2000-01 to `w_per_m2` in the month `end`.
pub fn ramp(end: Str, w_per_m2: F64) -> Text {
  scenario("ramp", [("2000-01", 0.0), (end, w_per_m2)])
}

pub fn eruption(month: Str, cooling_w_per_m2: F64) -> Text {
  object([field("month", quoted(month)), field("cooling_w_per_m2", cooling_w_per_m2)])
}

pub fn mission(
  name: Str,
  from: Str,
  to: Str,
  offset_mm: F64? = none,
  spread_mm: F64? = none,
  outages: [(Str, Str)] = [],
) -> Text {
  object([
    field("name", quoted(name)),
    field("flight", months(from, to)),
    offset_mm.map(mm => field("offset_mm", mm)),
    spread_mm.map(mm => field("offset_spread_mm", mm)),
    optional_list("outages", outages.map(((first, last)) => months(first, last))),
  ])
}

pub const refitted: Text = `{"name": "refit", "fit_offsets": true}`

pub fn yearly(fit_offsets: Bool) -> Text {
  object([`"name": "yearly"`, `"yearly_means": true`, field("fit_offsets", fit_offsets)])
}

fn months(from: Str, to: Str) -> Text {
  object([field("from", quoted(from)), field("to", quoted(to))])
}

fn quoted(text: Str) -> Text { "\"{text}\"" }

fn field<T: Shown>(name: Str, value: T) -> Text { "{quoted(name)}: {value}" }

fn optional_list(name: Str, items: [Text]) -> Text? {
  if items.is_empty() { none } else { field(name, array(items)) }
}

fn array(items: [Text]) -> Text { "[" + items.join(", ") + "]" }

fn object(fields: [Text?]) -> Text { "\{" + fields.filter_map(given => given).join(", ") + "}" }
