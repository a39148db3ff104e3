// The table of journeys.
part of view

// Returns none if there are no journeys.
fn journeys_title(sheet: Sheet) -> Text? {
  all = sheet.journeys else return "Journeys: {journeys.too_many_text}"
  if all.is_empty() { none } else { "Journeys: {journeys.cut_text(all)} (t)" }
}
