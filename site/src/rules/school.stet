import json { Json }

// The Parrot school arrives from the left, and the Pineapple school from the right. `facing` is the
// direction along x in which each is heading.
pub table School | title: Str  | facing: F64 | full_name: Str {
  parrot         | "Parrot"    | 1.0         | "Unidos do Papagaio Atrasado"
  pineapple      | "Pineapple" | -1.0        | "Império do Abacaxi Urgente"
}

pub School is Json
