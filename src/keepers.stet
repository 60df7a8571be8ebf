// The stallholders. They know a yam's marks when they see them, but not whose it is.

pub table Keeper | title: Str {
  esi            | "Auntie Esi"
  kojo           | "Kojo"
  yaw            | "Yaw"
  musa           | "Alhaji Musa"
  vida           | "Sister Vida"
  tetteh         | "Teacher Tetteh"
  serwaa         | "Maame Serwaa"
  pokua          | "Pokua"
}

// What the player calls them, as in "Esi".
pub fn Keeper.short_name(self) -> Text { @title.cut_last(' ').1 else @title }
