// The Parrot school arrives from the left, and the Pineapple school from the right.
pub table School | title: Str  | full_name: Str {
  parrot         | "Parrot"    | "Unidos do Papagaio Atrasado"
  pineapple      | "Pineapple" | "Império do Abacaxi Urgente"
}
