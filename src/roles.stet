// Each account has one role, which is saved as its rank (`user.role`). An export that takes `Staff`
// in place of `User` refuses anyone but a chief editor.

pub type Role = editor | chief

// The gap is for roles that are added later, since a saved rank can't change its meaning.
pub table Role.rank(self) -> Int {
  :editor => 0
  :chief  => 5
}

// Every rule about what only a chief may do rests on this.
pub fn is_chief(rank: Int) -> Bool {
  claim every role: Role {
    if rank == role.rank() { result == (role is :chief) }
  }

  rank >= Role.chief.rank()
}

pub fn with_rank(rank: Int) -> Role {
  if is_chief(rank) { :chief } else { :editor }
}
