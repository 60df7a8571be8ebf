// The yams of the market, and the field marks that tell them apart.

// Every yam shows exactly one mark for each feature.
pub type Feature = toe | shoulder | earth

pub table Mark | feature: Feature {
  forked       | :toe
  blunt        | :toe
  bristled     | :shoulder
  smooth       | :shoulder
  red          | :earth
  muddy        | :earth
  sandy        | :earth
}

// All of one trader's yams look alike, so a yam is known by its owner.
pub table Yam | owner: Str | toe: Mark | shoulder: Mark | earth: Mark {
  akosua      | "Akosua"   | :forked   | :bristled      | :red
  baffour     | "Baffour"  | :blunt    | :smooth        | :muddy
  comfort     | "Comfort"  | :forked   | :smooth        | :sandy
  dede        | "Dede"     | :blunt    | :bristled      | :red
  efua        | "Efua"     | :forked   | :bristled      | :muddy
  fuseini     | "Fuseini"  | :blunt    | :smooth        | :sandy
  gifty       | "Gifty"    | :forked   | :smooth        | :red
  hawa        | "Hawa"     | :blunt    | :bristled      | :muddy
  joojo       | "Joojo"    | :forked   | :bristled      | :sandy
  kwame       | "Kwame"    | :blunt    | :smooth        | :red
  lariba      | "Lariba"   | :forked   | :smooth        | :muddy
  mansa       | "Mansa"    | :blunt    | :bristled      | :sandy
}

// The label of the yam's plate in the notebook.
pub fn Yam.letter(self) -> Text { @owner.first_bytes(1) }

pub fn Yam.mark(self, feature: Feature) -> Mark {
  match feature {
    :toe => @toe
    :shoulder => @shoulder
    :earth => @earth
  }
}

pub fn Yam.shows(self, mark: Mark) -> Bool { @mark(mark.feature) == mark }

// As in "forked, bristled, red".
pub fn Yam.description(self) -> Text { "{@toe.name}, {@shoulder.name}, {@earth.name}" }

test "no two traders share a letter or a set of marks" {
  expect Set.of(Yam.all.map(yam => yam.letter())).size == Yam.all.size
  expect Set.of(Yam.all.map(yam => yam.description())).size == Yam.all.size
}

test "a yam shows one mark for each feature" {
  yam = each(Yam.all)
  expect Mark.all.filter(mark => yam.shows(mark)) == [yam.toe, yam.shoulder, yam.earth]
}
