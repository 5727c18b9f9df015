// The kinds of equipment that a diagram shows, and that a plan names.

// Something that's set in a pipe, and that liquid may pass through.
pub table Fitting | noun: Str {
  valve           | "valve"
  one_way         | "one-way valve"
  pump            | "pump"
}

pub type Kind = tank | fitting(Fitting)

pub fn Kind.noun(self) -> Str {
  match self {
    :tank => "tank"
    :fitting(fitting) => fitting.noun
  }
}
