// The field book's plates. A plate has no strokes, since its revision's chart can draw them again.
import ../country/naming { NamesByCell, Naming }
import ./score { Fate, Score, score_of, verdict }

// There's a fate for each scale. By the time that a plate is filed, its loose ink has been eaten.
pub type Plate {
  pub readonly revision: Size,
  pub readonly fates: List<Fate>,
  pub readonly names: NamesByCell,
  pub readonly score: Score,
}
  claim @score == score_of(@fates)

pub fn Plate.new(revision: Size, take fates: List<Fate>, take names: NamesByCell = Map()) -> Plate {
  claim result.revision == revision and result.fates == fates and identical(result.names, names)

  score = score_of(fates)
  Plate { revision, fates, names, score }
}

pub fn Plate.names_on(self, cell: Size) -> [Naming] { @names.get(cell) else [] }

pub fn Plate.judgment(self) -> Text { "{@score}% {verdict(@score)}" }

const latest_count = 12

pub type Book { pub readonly latest: List<Plate> = [], pub readonly best: Plate? = none }
  claim @latest.size <= 12 and (@best is none) == @latest.is_empty()
  // The newest comes first, and no revision is filed twice.
  claim every n, plate in @latest {
    every newer in 0..n { @latest[newer].revision > plate.revision }
  }

pub fn Book.new() -> Book { Book {} }

pub fn Book.can_file(self, revision: Size) -> Bool {
  @latest.all(plate => plate.revision < revision)
}

pub fn Book.file(edit self, take plate: Plate) {
  proved require @can_file(plate.revision)
  claim files(plate, old self, self)
  claim every filed in @latest { filed.revision <= plate.revision }

  // No score that was ever filed is above the best plate's.
  claim @best is some(best) and best.score >= max(plate.score, (old @best)?.score else 0)

  if not (@best is some(best) and best.score >= plate.score) { @best = plate }
  @latest.insert(0, plate)
  @latest.truncate(latest_count)
}

// The plate goes in front of the eleven before it, and becomes the best only by beating the best.
pub spec fn files(plate: Plate, before: Book, after: Book) -> Bool {
  identical(after.latest, [plate] + before.latest[..min(before.latest.size, 11)])
    and if before.best is some(best) and plate.score <= best.score {
      identical(after.best, before.best)
    } else {
      identical(after.best, some(plate))
    }
}

// Every plate that the book has, newest first.
pub fn Book.plates(self) -> List<Plate> {
  if @best is some(best) and @latest.all(plate => plate.revision > best.revision) {
    return @latest + [best]
  }

  @latest
}

pub fn Book.is_best(self, plate: Plate) -> Bool { @best?.revision == plate.revision }

pub fn Book.plate_of(self, revision: Int) -> read Plate? {
  for plate in @latest {
    if plate.revision == revision { return plate }
  }

  none
}
