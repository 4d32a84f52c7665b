// What each doneness reads when it's tested. The build finds out by testing some eggs.
import ./doneness { Doneness, doneness }
import ./egg { Egg }
import ./layers { layers }
import ./piece { Piece, test_length }

pub data Span { stage: Doneness, least: Int, most: Int }

pub const spans: List<Span> = Doneness.all.map(stage => span_of(stage))

fn span_of(stage: Doneness) -> Span {
  // An egg spins no differently until its next layer sets.
  eggs = [Egg.raw()][..] + layers.map(layer => Egg.cooked_for(layer.sets_after))
  readings = eggs.filter(egg => doneness(egg) == stage).map(egg => reading_of(egg)).sorted()
  Span { stage, least: readings[0], most: readings[readings.size - 1] }
}

fn reading_of(take egg: Egg) -> Int {
  var piece = Piece(egg, :board(:middle))
  piece.start_test()
  piece.advance(test_length)
  piece.reading else panic("the test gave no reading")
}

// No reading fits two stages, so a test is enough to tell them apart.
expect spans.map(span => (span.least, span.most))
  == [(515, 515), (124, 415), (103, 103), (8, 61), (0, 0)]
