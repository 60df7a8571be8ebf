// The pencil grid in the notebook: which plates the porter has crossed out at each number.
import ./clues { Place }
import ./deduction { Notebook }
import ./yams { Yam }

// Part of the grid: each of these plates, at each of these numbers.
pub data Patch { places: List<Place>, yams: List<Yam> }

pub fn Patch.covers(self, place: Place, yam: Yam) -> Bool { @places.has(place) and @yams.has(yam) }

data Crossing { place: Place, yam: Yam }

pub type Grid { crossings: Set<Crossing> = Set() }

pub fn Grid.new() -> Grid { Grid {} }

pub fn Grid.is_blank(self) -> Bool { @crossings.is_empty() }

pub fn Grid.is_crossed(self, place: Place, yam: Yam) -> Bool {
  @crossings.has(Crossing { place, yam })
}

pub fn Grid.cross_out(edit self, patch: Patch) {
  // Nothing is crossed out unasked, and nothing is restored.
  claim every place: Place {
    every yam: Yam {
      @is_crossed(place, yam) == ((old self).is_crossed(place, yam) or patch.covers(place, yam))
    }
  }

  @crossings.extend(patch.places.flat_map(place => patch.yams.map(yam => Crossing { place, yam })))
}

pub fn Grid.rub(edit self, patch: Patch) {
  claim every place: Place {
    every yam: Yam {
      @is_crossed(place, yam)
        == ((old self).is_crossed(place, yam) and not patch.covers(place, yam))
    }
  }

  @crossings.retain(crossing => not patch.covers(crossing.place, crossing.yam))
}

// Returns the rows that would have no plate left if this patch were crossed out too.
pub fn Grid.rows_emptied_by(self, patch: Patch, notebook: Notebook) -> List<Place> {
  notebook.places().filter(place => {
    notebook.yams().all(yam => @is_crossed(place, yam) or patch.covers(place, yam))
  })
}
