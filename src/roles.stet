// Each account has one role, which is saved as its rank (`user.role`). Everyone who joins begins as
// a writer. An export that takes `Staff` in place of `User` refuses anyone but an editor.

pub type Role = writer | volunteer | editor

// The gap is for roles that are added later, since a saved rank can't change its meaning.
pub table Role.rank(self) -> Int {
  :writer    => 0
  :volunteer => 1
  :editor    => 5
}

pub fn with_rank(rank: Int) -> Role {
  if rank >= Role.editor.rank() { return :editor }
  if rank >= Role.volunteer.rank() { :volunteer } else { :writer }
}
