// Stretches of text that stay on one line: found names, pairs and joined words.

pub data Span { from: Size, to: Size }

// Where a character is in a span.
pub type Place = outside | first | later

// Returns the place of each of `size` characters. Spans that overlap count as one long span.
pub fn places(spans: [Span], size: Size) -> List<Place> {
  claim result.size == size
  claim every span in spans {
    span.from < size
      and result[span.from] is not :outside
      and every at in span.from + 1..span.to { at < size and result[at] is :later }
  }

  claim every at, place in result {
    match place {
      :outside => true
      :first => any span in spans { span.from == at }
      :later => any span in spans { span.from < at < span.to }
    }
  }

  var found = List.filled(size, Place.outside)
  for span in spans {
    if found[span.from] is :outside { found[span.from] = :first }
    for at in span.from + 1..span.to { found[at] = :later }
  }

  found
}
