// The reports that the tests of the command expect. Their words are typed here, and not taken from
// report.stet, so that a slip there shows. Each length is given without its inch mark.
import server/scenarios { CommandResult }

pub const no_bumps = "No bumps over 1/32\".\n"

// The start from the blank's tail, and the heights at the tail and the nose.
pub fn placed(start: Str, tail: Str, nose: Str) -> Text {
  """
      the board's baseline starts {start}" from the blank's tail, on its stringer
      it's {tail}" above the blank's baseline at the tail, and {nose}" at the nose
    """
}

// A board with no bumps fits. `spare` is the whole line that lists its spare foam.
pub fn fits(position: Str, spare: Str) -> CommandResult {
  stdout = """
    {no_bumps}
    It fits the blank, in this position:
    {position}
    Foam to spare, beyond what's required:
      {spare}

    """
  CommandResult { stdout }
}

// A 72" board lies level in the middle of a 76" blank, with `skins` to spare at bottom and deck.
pub fn fits_in_middle(up: Str, rails: Str, skins: Str) -> CommandResult {
  spare = "tail 1 7/8\", nose 1 7/8\", rails {rails}\", bottom {skins}\", deck {skins}\""
  fits(placed("2", up, up), spare)
}

// A board with no bumps doesn't fit. `shortages` has two lines for each of the `places`.
pub fn misfit(position: Str, places: Str, shortages: Str) -> CommandResult {
  stdout = """
    {no_bumps}
    It doesn't fit the blank in any position that was tried. The closest was:
    {position}
    That leaves too little foam in {places}:
    {shortages}

    """
  CommandResult { exit_code: 1, stdout }
}
