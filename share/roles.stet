// Each account has one role, which is saved as its rank. src/access.stet says what each may do.

// The gap is for roles that are added later, since a saved rank can't change its meaning.
pub table Role | rank: Int | title: Str {
  grower       | 0         | "Grower"
  packer       | 1         | "Packer"
  officer      | 5         | "Compliance officer"
}

pub fn with_rank(rank: Int) -> Role {
  if rank >= Role.officer.rank { return :officer }
  if rank >= Role.packer.rank { :packer } else { :grower }
}
