// The school's grades, youngest first.
pub table Grade | label: Str | short_label: Str {
  pre_k         | "Pre-K"    | "Pre-K"
  kg1           | "KG 1"     | "KG1"
  kg2           | "KG 2"     | "KG2"
  g1            | "Grade 1"  | "G1"
  g2            | "Grade 2"  | "G2"
  g3            | "Grade 3"  | "G3"
  g4            | "Grade 4"  | "G4"
  g5            | "Grade 5"  | "G5"
  g6            | "Grade 6"  | "G6"
  g7            | "Grade 7"  | "G7"
  g8            | "Grade 8"  | "G8"
  g9            | "Grade 9"  | "G9"
  g10           | "Grade 10" | "G10"
  g11           | "Grade 11" | "G11"
  g12           | "Grade 12" | "G12"
}

pub type PlaceCount = Int where 0 <= it <= 999, "Enter a number from 0 to 999."
