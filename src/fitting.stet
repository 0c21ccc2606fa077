// Decides whether a board fits a blank, and if it doesn't, where and why.
import ./blanks { Blank, ByFace, Face, Spot, TapeLine, leaves_foam }
import ./boards { Measurement }
import ./curves { Span }
import ./positions { Position, least_spare }
import ./search
import ./surface { Slice }
import ./tapes

pub type Verdict = fits(spare: ByFace) | short(List<Shortage>)
pub data Fit { position: Position, verdict: Verdict }

// Too much thickness is put down to `foil` or, for a section's own, to `thickness`.
pub type Cause = length | width | thickness | foil | rocker

// What to check: a row of the board's file, or the tape in the blank's.
pub type Blame = row(Cause, Measurement) | tape(TapeLine)

// A run of the board that lacks foam toward one face. Distances are from the board's tail.
pub data Shortage { face: Face, from: Int, to: Int, worst_at: Int, amount: Int, blame: Blame }

spec fn fits_off_marks(blank: Blank, slices: [Slice]) -> Bool {
  spots = slices.flat_map(slice => copy slice.spots)
  ideal = search.best_position(blank, spots, slices[slices.size - 1].from_tail)
  every spot in spots { leaves_foam(blank, ideal.place(spot)) }
}

// `slices` runs from the board's tail to its nose.
pub fn fit(blank: Blank, slices: [Slice]) -> Fit {
  // The board is said to fit just when the one position leaves the foam at every sampled point.
  claim (result.verdict is :fits(_)) == every slice in slices {
    every spot in slice.spots { leaves_foam(blank, result.position.place(spot)) }
  }

  // With a tape, every number of that position is on one of its marks.
  claim if blank.tape is some(tape) { tapes.is_on_marks(result.position, tape.spacing) }

  // The tape is blamed, and no row is, just when the board fitted before it went to the marks.
  claim if result.verdict is :short(found) {
    every shortage in found {
      (shortage.blame is :tape(_)) == fits_off_marks(blank, slices)
    }
  }

  spots = slices.flat_map(slice => copy slice.spots)
  ideal = search.best_position(blank, spots, slices[slices.size - 1].from_tail)
  position = if blank.tape is some(tape) {
    tapes.onto_marks(blank, spots, ideal, tape.spacing)
  } else {
    ideal
  }

  spare = least_spare(blank, spots, position)
  if spare.least() >= 0 { return Fit { position, verdict: :fits(spare) } }
  tape_at_fault = if least_spare(blank, spots, ideal).least() >= 0 { blank.tape } else { none }
  Fit { position, verdict: :short(shortages(blank, slices, position, tape_at_fault)) }
}

fn shortages(
  blank: Blank,
  slices: [Slice],
  position: Position,
  tape_at_fault: TapeLine?,
) -> List<Shortage> {
  claim every shortage in result { (shortage.blame is :tape(_)) == (tape_at_fault is not none) }

  spares = slices.map(slice => least_spare(blank, slice.spots, position))
  var found = List<Shortage>()
  for face in Face.all {
    for run in runs(spares.map(spare => spare.at(face) < 0)) {
      tightest = spares[run.first..=run.last].find_min_by(spare => spare.at(face))
      worst = run.first + (tightest else panic("a run isn't empty"))
      found.push(Shortage {
        face,
        from: slices[run.first].from_tail,
        to: slices[run.last].from_tail,
        worst_at: slices[worst].from_tail,
        amount: -spares[worst].at(face),
        blame: if tape_at_fault is some(tape) {
          :tape(tape)
        } else {
          blame_row(face, slices, spares, worst)
        },
      })
    }
  }

  found
}

fn blame_row(face: Face, slices: [Slice], spares: [ByFace], worst: Size) -> Blame {
  match face {
    :tail | :nose => {
      nose = slices[slices.size - 1].bottom_row else panic("the bottom has a row at the nose")
      :row(:length, nose)
    }
    :rails => :row(:width, too_wide(slices, spares, worst))
    :bottom | :deck => {
      // A place that's too thick pushes the whole board toward each face by half of its excess.
      // It's blamed if that makes up at least half of the shortage, even from elsewhere on the
      // board.
      room = spares.map(spare => spare.bottom + spare.deck)
      thickest = room.find_min_by(left => left) else panic("a board has slices")
      match [worst, thickest].first_where(at => room[at] <= spares[worst].at(face)) {
        some(place) => too_thick(slices, room, place)
        none => {
          row = row_for(slices, worst, slice => slice.bottom_row, at => spares[at].at(face))
          :row(:rocker, row)
        }
      }
    }
  }
}

fn too_wide(slices: [Slice], spares: [ByFace], place: Size) -> Measurement {
  slice = slices[place]
  if slice.section is some(section) and section.rail().x > slice.half_width {
    return section.rail()
  }

  // A row on the stringer can't be made narrower, so it's named only where there's no width at all.
  row_for(
    slices,
    place,
    each => if each.half_width > 0 or slice.half_width == 0 { each.outline_row } else { none },
    at => spares[at].rails,
  )
}

// `room` is the foam that each slice has to spare at its bottom and its deck together.
fn too_thick(slices: [Slice], room: [Int], place: Size) -> Blame {
  slice = slices[place]
  is_foil = slice.thickness is some(foil)
    and not (slice.section is some(section) and section.deck_row().y > foil)
  if is_foil {
    return :row(:foil, row_for(slices, place, each => each.foil_row, at => room[at]))
  }

  :row(:thickness, row_for(slices, place, thickest_row, at => room[at]))
}

fn thickest_row(slice: Slice) -> Measurement? {
  section = try slice.section
  section.points.max_by(point => point.y.abs())
}

// Chooses between the rows on either side of a place that lacks foam. It's the one that lacks more
// where it was measured, or the nearer if neither lacks any.
fn row_for(
  slices: [Slice],
  place: Size,
  row_of: fn(Slice) -> Measurement?,
  spare_at: fn(Int) -> Int,
) -> Measurement {
  behind = slices[..=place].find_last_where(slice => row_of(slice) is not none)
  ahead = slices[place..].find_where(slice => row_of(slice) is not none).map(at => place + at)
  chosen = [ahead, behind].filter_map(at => at).min_by(at => {
    (min(spare_at(at), 0), (slices[at].from_tail - slices[place].from_tail).abs(), at)
  }) else panic("every curve has a row")

  row_of(slices[chosen]) else panic("it was chosen for its row")
}

fn runs(is_short: [Bool]) -> List<Span> {
  var found = List<Span>(), first = 0
  for last in 0..is_short.size {
    if not is_short[last] {
      first = last + 1
    } else if is_short.get(last + 1) != true {
      found.push(Span { first, last })
    }
  }

  found
}
