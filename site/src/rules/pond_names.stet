// What the ponds and the rows of "What changed" are called.
//
// The baseline's ponds are numbered from the largest, and keep their numbers through any
// earthworks. The pieces of pond 2 are 2a and 2b, merged ponds take the lowest number, and new ones
// go on from the baseline's last.
import ./families { Family }
import ./grid { column_name }

// For each family, gives the numbers of its earlier ponds, or else a number that's new.
pub fn number_families(related: [Family], earlier_count: Int) -> List<List<Int>> {
  var numbers = List<List<Int>>(), last_number = earlier_count
  for family in related {
    if family.places_before.is_empty() {
      last_number += 1
      numbers.push([last_number])
    } else {
      numbers.push(family.places_before.map(index => index + 1))
    }
  }

  numbers
}

pub fn name_ponds(related: [Family], numbers: [List<Int>], pond_count: Int) -> List<Text> {
  claim result.size == pond_count

  var names = List.filled(pond_count, Text())
  for at, family in related {
    for piece, index in family.places_after {
      letters = if family.places_after.size > 1 { piece_letters(piece) } else { "" }
      names[index] = "{numbers[at][0]}{letters}"
    }
  }

  names
}

// A pond can split into more than 26 pieces, so their letters go on as a spreadsheet's columns do,
// from z to aa.
fn piece_letters(piece: Int) -> Text { column_name(piece).lower_ascii() }

// The later ponds' places, in the order of their names.
pub fn list_ponds(related: [Family]) -> List<Int> {
  claim every place in result {
    any family in related { family.places_after.has(place) }
  }

  claim every place: Int {
    result.count_of(place) == related.sum(family => family.places_after.count_of(place))
  }

  related.flat_map(family => family.places_after)
}

const most_named = 3

// A family's numbers come lowest first.
pub fn name_row(numbers: [Int]) -> Text {
  named = numbers[..min(numbers.size, most_named)].map(number => "{number}").join(" + ")
  if numbers.size > most_named { "{named} + {numbers.size - most_named} more" } else { named }
}
