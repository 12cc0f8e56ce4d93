// Gets the skin back from a save. The ledger only lets skin move as it does in play, so this plays
// the moult again up to the point where it was left.
import ../country/chart { Chart }
import ../country/land { Land }
import ../country/naming { NamesByCell }
import ./moult { Moult }
import ./saved { Saved }
import ./skin { Patch, Skin }

// Ink that's restored has been dry since before the clock started.
const long_ago = -60.0

// `chart` is that of the revision that was left, and `moult` is how far its skin had been shed.
pub fn rebuild_skin(saved: Saved, land: Land, chart: Chart, moult: Moult) -> Skin {
  var skin = Skin(land.scales.map(scale => scale.hex), revision: chart.revision)
  var ink = OldInk(saved, land, chart)
  flying = flying_scales(saved, land, moult)

  // What's been eaten or left as a scrap goes first, since this moult's scraps can only lie on the
  // fresh skin. It's all swallowed, and the scraps are then put back from the save.
  if moult.is_shedding() {
    carried_off = Set.of(saved.carried_off)
    for cell, scale in land.scales {
      if not moult.has_torn(scale.seat) or flying.has(cell) { continue }
      if carried_off.has(cell) { ink.credit(edit skin, cell) }
      skin.peel(cell)
    }

    skin.gulp()
  }

  // The ledger takes no scrap back while there's skin in the air, so they come before the strip.
  for scrap in saved.scraps.sorted_by(scrap => scrap.revision) {
    (cell, revision) = (scrap.cell, scrap.revision)
    if cell >= land.scales.size { continue }
    skin.restore_scrap(
      if scrap.is_surveyed { ink.patch(cell, revision) } else { Patch { cell, revision } }
    )
  }

  skin.settle(land)

  // The strip is torn after the gulp, which would have eaten it.
  for cell, is_surveyed in flying {
    if is_surveyed { ink.redraw(edit skin, cell) }
    skin.peel(cell)
  }

  // Pins wait until the tearing is over. They would turn the tear aside, even if they were planted
  // after it had passed.
  for pin in saved.pins {
    if pin.cell < land.scales.size { skin.restore_pin(pin.cell, pin.revision) }
  }

  // So does the ink on the ground, which belongs to whichever skin the tear left there. The ground
  // that the strip came from is still too damp for any.
  for cell in saved.surveyed {
    if cell < land.scales.size and not flying.has(cell) { ink.redraw(edit skin, cell) }
  }

  skin
}

// Whether each scale that's in the air has been surveyed, in the order that they were torn.
fn flying_scales(saved: Saved, land: Land, moult: Moult) -> Map<Size, Bool> {
  in_air = saved.strip.filter(
    patch => moult.has_hold() and land.scales.get(patch.cell)?.seat.strip == moult.strip
  )
  Map.of(in_air, patch => (patch.cell, patch.is_surveyed))
}

// All that one revision's ink was drawn from.
type Source { chart: Chart, names: NamesByCell }

// Draws a save's ink again, for any revision. A chart is large and slow to make, so it keeps just
// the current revision's and the last other one's. Ask for old revisions in order.
type OldInk { saved: read Saved, land: read Land, current: Source, other: Source? = none }

fn OldInk.new(saved: Saved, land: Land, chart: Chart) -> OldInk {
  OldInk { saved, land, current: Source { chart, names: saved.names_in(chart.revision) } }
}

fn OldInk.patch(edit self, cell: Size, revision: Size) -> Patch {
  is_current = revision == @current.chart.revision
  if not is_current and @other?.chart.revision != revision {
    @other = Source { chart: Chart(@land, revision), names: @saved.names_in(revision) }
  }

  source = if not is_current and @other is some(other) { other } else { @current }
  names = source.names.get(cell) else []
  ink = source.chart.ink(@land, cell, names: names)
  Patch { cell, revision, ink, names, surveyed_at: long_ago }
}

// Inks the skin that's on this scale now.
fn OldInk.redraw(edit self, edit skin: Skin, cell: Size) {
  Patch { ink, names, .. } = @patch(cell, skin.plots[cell].patch.revision)
  skin.survey(cell, ink, long_ago, names: names)
}

// Eaten ink still counts toward the score and the plate, but its strokes aren't needed.
fn OldInk.credit(self, edit skin: Skin, cell: Size) {
  skin.survey(cell, [], long_ago, names: @current.names.get(cell) else [])
}
