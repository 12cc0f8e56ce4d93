// The ledger of the gecko's skin. A patch is the skin of one scale, with whatever has been drawn on
// it. It lies on the ground, flies in the strip, or stays behind as a scrap. Patches are only ever
// moved from one of those to another, which is how the strip gets its markings.
import ../country/ink { Stroke }
import ../country/land { Land }
import ../country/naming { Naming }
import ../geometry/hex { Hex }
import ./score { Fate }
import ./steps

pub const pin_count = 5
pub const tallest_terrace = 10

// The number of layers at which a scrap stops rising. Any more beneath it are pressed flat.
pub type Ceiling = Int where 1 <= it <= tallest_terrace

// `names` are the player's names for places nearby, as they were when the patch was surveyed. With
// those, its ink can be drawn again however the places have been renamed since.
pub data Patch {
  cell: Int,
  revision: Size,
  ink: List<Stroke> = [],
  names: List<Naming> = [],
  surveyed_at: F64? = none,
}

// One scale of the gecko. Each moult leaves another blank layer between a scrap and the live patch.
// `lost_ink` is whether the last tear to come by carried off skin that had been surveyed, and
// `lost_names` are that skin's names.
pub data Plot {
  hex: Hex,
  patch: Patch,
  scrap: Patch? = none,
  lost_ink: Bool = false,
  lost_names: List<Naming> = [],
}

pub data Pin { cell: Int, hex: Hex, revision: Size }

// The number of layers of old skin that lie here.
pub fn Plot.layers(self) -> Int {
  scrap = @scrap else return 0
  @patch.revision - scrap.revision
}

// What has become of this scale in the current revision, whose skin it has or else has just shed.
pub fn Plot.fate(self, revision: Size) -> Fate {
  claim (result == :covered) == (@scrap is some(earlier) and earlier.revision < revision)

  if @scrap is some(scrap) {
    if scrap.revision < revision { return :covered }
    return if scrap.surveyed_at is none { :blank } else { :pinned }
  }

  is_inked = if @patch.revision == revision { @patch.surveyed_at is not none } else { @lost_ink }
  if is_inked { :loose } else { :blank }
}

// The names that this scale was surveyed with in the current revision.
pub fn Plot.names(self, revision: Size) -> [Naming] {
  if @scrap is some(scrap) {
    return if scrap.revision < revision { [] } else { scrap.names }
  }

  if @patch.revision == revision { @patch.names } else { @lost_names }
}

// The square of how far a pin holds, in scales. Each new layer is wider, which makes the terraces.
pub table reach_squared(moults_survived: Int) -> Int {
  0    => 7
  1    => 13
  2    => 21
  3    => 31
  else => 43
}

// A terrace widens in each of its first five moults, and never again.
claim every moults: u32 {
  (reach_squared(moults + 1) > reach_squared(moults)) == (moults < 4)
}

claim every moults: Size { moults < 4 or reach_squared(moults) == reach_squared(4) }

// A pin in fresh skin holds any old skin beside it as far as a new pin would.
pub fn Pin.holds(self, plot: Plot) -> Bool {
  @hex.distance_squared(plot.hex) <= reach_squared(max(plot.patch.revision - @revision, 0))
}

pub type Skin {
  pub readonly plots: List<Plot>,
  pub readonly strip: List<Patch> = [],
  pub readonly pins: List<Pin> = [],
  ceilings: List<Ceiling>,
}
  claim @ceilings.size == @plots.size
  claim every cell, plot in @plots { plot.patch.cell == cell }
  claim every plot in @plots {
    plot.patch.surveyed_at is not none or plot.patch.ink.is_empty()
  }
  // A scrap lies on the scale that grew it, and hides no markings.
  claim every cell, plot in @plots {
    if plot.scrap is some(scrap) {
      scrap.cell == cell and scrap.revision < plot.patch.revision and plot.patch.ink.is_empty()
    }
  }
  // Nothing is in the air and on the ground at once.
  claim every patch in @strip {
    0 <= patch.cell < @plots.size and patch.revision < @plots[patch.cell].patch.revision
  }
  claim every patch in @strip {
    if @plots.get(patch.cell)?.scrap is some(scrap) { patch.revision < scrap.revision }
  }
  claim @pins.size <= pin_count
  // For as long as a pin is in, it holds the scale that it was planted in.
  claim every pin in @pins {
    0 <= pin.cell < @plots.size
      and pin.hex == @plots[pin.cell].hex
      and pin.revision <= @plots[pin.cell].patch.revision
  }

pub fn Skin.new(hexes: [Hex], revision: Size = 0) -> Skin {
  Skin {
    plots: List.filled_by(hexes.size, cell => Plot {
      hex: hexes[cell],
      patch: Patch { cell, revision },
    }),
    ceilings: List.filled(hexes.size, Ceiling(tallest_terrace)),
  }
}

// The patch that shows on this scale.
pub fn Skin.top(self, cell: Size) -> read Patch {
  require cell < @plots.size
  claim identical(result, showing(@plots[cell]))

  if @plots[cell].scrap is some(scrap) { return scrap }
  @plots[cell].patch
}

// How many layers high this scale stands, both in the picture and underfoot.
pub fn Skin.height(self, cell: Size) -> Int {
  require cell < @plots.size
  claim if @plots[cell].scrap is none { result == 0 } else { 1 <= result <= 10 }

  min(@plots[cell].layers(), @ceilings[cell])
}

// Once after each moult is often enough for this, since a new scrap is only one layer high.
pub fn Skin.settle(edit self, land: Land) {
  claim identical(self, Skin { ..old self, ceilings: @ceilings })

  @ceilings = steps.ceilings(land, @plots)
}

pub fn Skin.needs_survey(self, cell: Size) -> Bool {
  @plots[cell].scrap is none and @plots[cell].patch.surveyed_at is none
}

// Draws on a scale, unless it has been drawn on already or lies under a scrap.
pub fn Skin.survey(edit self, cell: Size, take ink: List<Stroke>, now: F64, names: [Naming] = []) {
  claim if old @needs_survey(cell) {
    identical(@top(cell).ink, ink) and @top(cell).names == names
  } else {
    identical(self, old self)
  }

  claim identical(@strip, old @strip) and keeps_scraps(old self, self)
  claim changes_only(cell, old self, self) and identical(@pins, old @pins)

  if not @needs_survey(cell) { return }
  @plots[cell].patch.ink = ink
  @plots[cell].patch.names = names
  @plots[cell].patch.surveyed_at = now
}

// Whether the tear would go round this scale. A scrap holds down the skin beneath it for good.
pub fn Skin.is_held(self, cell: Size) -> Bool {
  plot = @plots[cell]
  plot.scrap is not none or @pins.any(pin => pin.holds(plot))
}

// The tear reaches a scale, and fresh skin takes the old skin's place.
pub fn Skin.peel(edit self, cell: Size) {
  // What vanishes from the ground is added to the strip, stroke for stroke.
  claim if not old @is_held(cell) {
    identical(@strip, old @strip + [old @top(cell)])
      and @top(cell).ink.is_empty()
      and @needs_survey(cell)
  }

  // What's held looks just as it did, one layer higher, and none of it flies.
  claim if old @is_held(cell) {
    identical(@strip, old @strip)
      and identical(@top(cell), old @top(cell))
      and @plots[cell].layers() == old @plots[cell].layers() + 1
  }

  claim @plots[cell].patch.revision == old @plots[cell].patch.revision + 1
  claim changes_only(cell, old self, self) and keeps_scraps(old self, self)
  claim identical(@pins, old @pins)

  is_held = @is_held(cell)
  edit plot = @plots[cell]
  fresh = Patch { cell, revision: plot.patch.revision + 1 }
  shed = replace(edit plot.patch, fresh)
  plot.lost_ink = not is_held and shed.surveyed_at is not none
  plot.lost_names = if is_held { [] } else { shed.names }
  if not is_held { @strip.push(shed) } else if plot.scrap is none { plot.scrap = shed }
}

pub fn Skin.gulp(edit self) {
  claim @strip.is_empty() and identical(@plots, old @plots) and identical(@pins, old @pins)

  @strip.clear()
}

// Returns false if every pin is in use.
pub fn Skin.plant_pin(edit self, cell: Size) -> Bool {
  require cell < @plots.size
  claim result == (old @pins.size < pin_count)
  claim if result { @is_held(cell) } else { identical(self, old self) }
  claim every pin in old @pins { @pins.has(pin) }
  claim if result { adds_pin(cell, old self, self) }
  claim identical(@plots, old @plots) and identical(@strip, old @strip)

  if @pins.size >= pin_count { return false }
  @pins.push(Pin { cell, hex: @plots[cell].hex, revision: @plots[cell].patch.revision })
  true
}

pub fn Skin.pull_pin(edit self, index: Size) {
  require index < @pins.size
  claim removes_pin(index, old self, self)
  claim identical(@plots, old @plots) and identical(@strip, old @strip)

  _ = @pins.remove(index)
}

// Puts back a scrap from an earlier visit, if it can lie there without hiding anything.
pub fn Skin.restore_scrap(edit self, take scrap: Patch) {
  spec ground = old @plots[scrap.cell]
  claim if @strip.is_empty() and is_blank(ground) and scrap.revision < ground.patch.revision {
    identical(@plots[scrap.cell].scrap, some(scrap))
  }

  claim identical(@strip, old @strip) and keeps_scraps(old self, self)

  if not @strip.is_empty() { return }
  edit plot = @plots[scrap.cell]
  if plot.scrap is none and plot.patch.ink.is_empty() and scrap.revision < plot.patch.revision {
    plot.scrap = scrap
  }
}

// Puts back a pin from an earlier visit. It can't be newer than the skin that it's in.
pub fn Skin.restore_pin(edit self, cell: Size, revision: Size) {
  claim if old @pins.size < pin_count { adds_pin(cell, old self, self) }
  claim identical(@plots, old @plots) and identical(@strip, old @strip)

  if @pins.size >= pin_count { return }
  plot = @plots[cell]
  @pins.push(Pin { cell, hex: plot.hex, revision: min(revision, plot.patch.revision) })
}

// Every scrap is still on the same scale, with the same markings.
pub spec fn keeps_scraps(before: Skin, after: Skin) -> Bool {
  before.plots.size == after.plots.size and every cell, plot in before.plots {
    after.plots[cell].hex == plot.hex
      and (plot.scrap is none or identical(after.plots[cell].scrap, plot.scrap))
  }
}

// What can be seen of a scale. The claims below use this and not `top`, which the canvas uses.
pub spec fn showing(plot: Plot) -> Patch { plot.scrap else plot.patch }

pub spec fn is_blank(plot: Plot) -> Bool {
  plot.scrap is none and plot.patch.surveyed_at is none and plot.patch.ink.is_empty()
}

// Each scale's markings are still on the ground, or else have just been added to the strip.
pub spec fn ink_leaves_only_for_strip(before: Skin, after: Skin) -> Bool {
  before.plots.size == after.plots.size and every cell, plot in before.plots {
    is_blank(plot)
      or identical(showing(after.plots[cell]), showing(plot))
      or any n in before.strip.size..after.strip.size { identical(after.strip[n], showing(plot)) }
  }
}

// The strip has all that it had. Each new patch showed on a scale that nothing held and that's now
// blank, and no scale has given two.
pub spec fn strip_gains_only_from_ground(before: Skin, after: Skin) -> Bool {
  before.plots.size == after.plots.size
    and before.strip.size <= after.strip.size
    and identical(after.strip[..before.strip.size], before.strip)
    and every n in before.strip.size..after.strip.size {
      cell = after.strip[n].cell
      identical(after.strip[n], showing(before.plots[cell]))
        and before.plots[cell].scrap is none
        and not before.pins.any(pin => pin.holds(before.plots[cell]))
        and is_blank(after.plots[cell])
        and every earlier in 0..n { after.strip[earlier].cell != cell }
    }
}

// None of the strip's new skin lay in a pin's own scale or within two of it, wherever and whenever
// that pin was planted.
pub spec fn spares_skin_near_pins(before: Skin, after: Skin) -> Bool {
  every pin in after.pins {
    every n in before.strip.size..after.strip.size {
      pin.hex.distance_squared(before.plots[after.strip[n].cell].hex) > 2 * 2
    }
  }
}

// Each scale that has been surveyed is just as it was.
pub spec fn gains_no_ink(before: Skin, after: Skin) -> Bool {
  every cell, plot in after.plots {
    plot.patch.surveyed_at is none or identical(plot, before.plots[cell])
  }
}

// A scale's fate agrees with what shows there until it's peeled. It's then fixed for good, as
// pinned if that ink stayed as a scrap, and as loose if it joined the strip.
pub spec fn fates_follow_ink(revision: Size, before: Skin, after: Skin) -> Bool {
  before.plots.size == after.plots.size and every cell, was in before.plots {
    now = after.plots[cell]
    fate = now.fate(revision)
    if was.scrap is not none or was.patch.revision != revision {
      fate == was.fate(revision)
    } else if now.patch.revision == revision {
      fate == (if now.patch.surveyed_at is none { Fate.blank } else { Fate.loose })
    } else if was.patch.surveyed_at is none {
      fate == :blank
    } else if now.scrap is some(scrap) {
      fate == :pinned and identical(scrap, was.patch)
    } else {
      fate == :loose
        and any n in before.strip.size..after.strip.size { identical(after.strip[n], was.patch) }
    }
  }
}

// Once a scale has been inked, it has the same names for the rest of the revision, whether its skin
// stays, flies or is eaten.
pub spec fn names_follow_ink(revision: Size, before: Skin, after: Skin) -> Bool {
  before.plots.size == after.plots.size and every cell, was in before.plots {
    was.fate(revision) == :blank or after.plots[cell].names(revision) == was.names(revision)
  }
}

// No ink stops counting toward the score, and the same scales are left out of it.
pub spec fn loses_no_credit(revision: Size, before: Skin, after: Skin) -> Bool {
  before.plots.size == after.plots.size and every cell, plot in before.plots {
    (was, now) = (plot.fate(revision), after.plots[cell].fate(revision))
    (now == :covered) == (was == :covered) and (now != :blank or was == :blank)
  }
}

// There's one more pin, in this scale, and the others are as they were.
pub spec fn adds_pin(cell: Int, before: Skin, after: Skin) -> Bool {
  after.pins.last() is some(pin) and pin.cell == cell and identical(after.pins, before.pins + [pin])
}

// That pin has gone, and the others are as they were.
pub spec fn removes_pin(index: Int, before: Skin, after: Skin) -> Bool {
  0 <= index < before.pins.size
    and identical(after.pins, before.pins[..index] + before.pins[index + 1..])
}

spec fn changes_only(cell: Int, before: Skin, after: Skin) -> Bool {
  before.plots.size == after.plots.size
    and every other, plot in before.plots { other == cell or identical(after.plots[other], plot) }
}
