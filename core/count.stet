// Adds to the counts that grow for as long as a tenant runs.

pub fn add(count: Int, more: Int) -> Int { count.checked_add(more) else overflow() }

// This is a function of its own so that a claim can allow this panic and no other.
pub fn overflow() -> never {
  panic("a count of uses, recalls or periods passed the largest Int")
}
