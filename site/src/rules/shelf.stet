// The flights that have been put aside for another, with the most recent first.
import ./examples { Example }
import ./sheet { Sheet }
import ./timekeeping { has_same_entries }

const max_flights = 10

// The shelf once `replaced` has made way for `next`, which may have come from it.
pub fn put_aside(shelf: [Sheet], replaced: Sheet, next: Sheet) -> List<Sheet> {
  claim is_untouched(replaced) or replaced == next or result.first() == replaced

  // Only a full shelf loses a flight.
  claim every kept in shelf {
    kept == next or result.has(kept) or result.size == max_flights
  }

  var flights = shelf.filter(sheet => sheet != next)
  if replaced != next and not is_untouched(replaced) { flights.insert(0, replaced) }
  flights.truncate(max_flights)
  flights
}

// The one of `flights` that differs from `kept` in its clock at most, or else `kept` itself. An
// untouched flight is never shelved, so one that looks like it is another copy.
pub fn as_found_in(kept: Sheet, flights: [Sheet]) -> Sheet {
  if is_untouched(kept) or flights.has(kept) { return kept }
  flights.first_where(flight => has_same_entries(kept, flight)) else kept
}

// Whether the page could make this flight again, since nothing has been entered in it.
fn is_untouched(sheet: Sheet) -> Bool {
  has_same_entries(sheet, examples.blank(sheet.scheduled))
    or Example.all.any(example => sheet == example.sheet())
}
