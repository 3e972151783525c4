// The year has six seasons, as it commonly does in Inuit calendars. The real ones follow the ice
// and the light, so their months are only a rough guide.

pub table Season | label: Str     | during: Str       | months: Str {
  winter         | "Winter"       | "in winter"       | "January and February"
  early_spring   | "Early spring" | "in early spring" | "March and April"
  spring         | "Spring"       | "in spring"       | "May and June"
  summer         | "Summer"       | "in summer"       | "July and August"
  early_fall     | "Early fall"   | "in early fall"   | "September and October"
  freeze_up      | "Freeze-up"    | "at freeze-up"    | "November and December"
}

pub type Month = Int where 1 <= it <= 12

pub fn in_month(month: Month) -> Season { Season.all[(month - 1) / 2] }

// The chosen seasons, each once, whatever order they were chosen in.
pub fn in_year_order(chosen: [Season]) -> List<Season> {
  Season.all.filter(season => chosen.has(season))
}

pub fn write_out(chosen: [Season]) -> Text {
  in_year_order(chosen).map(season => season.label).join(", ")
}

pub fn describe(chosen: [Season]) -> Text {
  if Season.all.all(season => chosen.has(season)) { "All year" } else { write_out(chosen) }
}

expect in_month(1) == :winter and in_month(2) == :winter and in_month(3) == :early_spring
expect in_month(8) == :summer and in_month(12) == :freeze_up
expect describe([:summer, :winter]) == "Winter, Summer"
expect describe(Season.all) == "All year"
