// The pencil grid in the notebook: which plates the porter has crossed out at each number.
import ./clues { Place }
import ./deduction { Load, Notebook, Testimony, fits_all }
import ./yams { Yam }

// Part of the grid: each of these plates, at each of these numbers.
pub data Patch { places: List<Place>, yams: List<Yam> }

pub fn Patch.covers(self, place: Place, yam: Yam) -> Bool { @places.has(place) and @yams.has(yam) }

// How a grid compares with the clues. The places are rows, from the bottom up.
pub type Check = too_hasty(List<Place>) | more_to_cross(List<Place>) | complete

data Crossing { place: Place, yam: Yam }

pub type Grid { crossings: Set<Crossing> = Set() }

pub fn Grid.new() -> Grid { Grid {} }

pub fn Grid.is_blank(self) -> Bool { @crossings.is_empty() }

pub fn Grid.is_crossed(self, place: Place, yam: Yam) -> Bool {
  @crossings.has(Crossing { place, yam })
}

pub fn Grid.cross_out(edit self, patch: Patch) {
  // Nothing is crossed out unasked, and nothing is restored.
  claim every place: Place {
    every yam: Yam {
      @is_crossed(place, yam) == ((old self).is_crossed(place, yam) or patch.covers(place, yam))
    }
  }

  @crossings.extend(patch.places.flat_map(place => patch.yams.map(yam => Crossing { place, yam })))
}

pub fn Grid.rub(edit self, patch: Patch) {
  claim every place: Place {
    every yam: Yam {
      @is_crossed(place, yam)
        == ((old self).is_crossed(place, yam) and not patch.covers(place, yam))
    }
  }

  @crossings.retain(crossing => not patch.covers(crossing.place, crossing.yam))
}

// The row would have no plate left if this patch were crossed out too.
pub spec fn Grid.is_emptied_at(self, patch: Patch, notebook: Notebook, place: Place) -> Bool {
  every yam: Yam {
    if notebook.has_plate(yam) { @is_crossed(place, yam) or patch.covers(place, yam) }
  }
}

pub fn Grid.rows_emptied_by(self, patch: Patch, notebook: Notebook) -> List<Place> {
  claim every place: Place {
    result.has(place)
      == (place <= notebook.load_height() and @is_emptied_at(patch, notebook, place))
  }

  notebook.places().filter(place => {
    notebook.yams().all(yam => @is_crossed(place, yam) or patch.covers(place, yam))
  })
}

// Returns the rows that cross out the yam that this load has there.
pub fn Grid.rows_against(self, load: [Yam]) -> List<Place> {
  claim every place: Place {
    result.has(place) == (place <= load.size and @is_crossed(place, load[place - 1]))
  }

  places: List<Place> = List.filled_by(load.size, index => index + 1)
  places.filter(place => @is_crossed(place, load[place - 1]))
}

// No load that fits the notebook and all of the testimony has this plate at this number.
pub spec fn is_ruled_out(notebook: Notebook, heard: [Testimony], place: Place, yam: Yam) -> Bool {
  every load: Load {
    if fits_all(load, notebook, heard) { load.get(place - 1) != yam }
  }
}

pub spec fn Grid.is_hasty_at(self, notebook: Notebook, heard: [Testimony], place: Place) -> Bool {
  any yam: Yam {
    @is_crossed(place, yam) and not is_ruled_out(notebook, heard, place, yam)
  }
}

pub spec fn Grid.has_more_at(self, notebook: Notebook, heard: [Testimony], place: Place) -> Bool {
  any yam: Yam {
    notebook.has_plate(yam)
      and not @is_crossed(place, yam)
      and is_ruled_out(notebook, heard, place, yam)
  }
}

// This isn't given the real load, so a lucky crossing is as hasty as a wrong one.
pub fn Grid.check(self, notebook: Notebook, heard: [Testimony]) -> Check {
  spec height = notebook.load_height()
  claim (result is :too_hasty(_))
    == any place in 1..=height { @is_hasty_at(notebook, heard, place) }
  claim if result is :too_hasty(rows) {
    every place: Place {
      rows.has(place) == (place <= height and @is_hasty_at(notebook, heard, place))
    }
  }

  claim if result is :more_to_cross(rows) {
    not rows.is_empty() and every place: Place {
      rows.has(place) == (place <= height and @has_more_at(notebook, heard, place))
    }
  }

  claim if result is :complete {
    every place in 1..=height { not @has_more_at(notebook, heard, place) }
  }

  possible = possible_plates(notebook, heard)
  hasty = notebook.places().filter(place => possible[place - 1].any(yam => @is_crossed(place, yam)))
  if not hasty.is_empty() { return :too_hasty(hasty) }
  unfinished = notebook.places().filter(place => {
    notebook.yams().any(yam => not @is_crossed(place, yam) and not possible[place - 1].has(yam))
  })

  if unfinished.is_empty() { :complete } else { :more_to_cross(unfinished) }
}

// Lists the plates that could be at each number, from the bottom up.
fn possible_plates(notebook: Notebook, heard: [Testimony]) -> List<List<Yam>> {
  claim result.size == notebook.load_height()
  claim every place in 1..=result.size {
    every yam: Yam {
      result[place - 1].has(yam) == not is_ruled_out(notebook, heard, place, yam)
    }
  }

  loads = notebook.possible_loads(heard)
  List.filled_by(notebook.load_height(), index => notebook.yams_at(loads, index + 1))
}
