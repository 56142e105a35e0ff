// The orders in which uploads can be trimmed. A policy says who is least promising, and no more.

// What's saved of each one's trial goes by its position, so changing these needs a migration.
pub type Policy =
  | odds  // A byte that's kept saves a resend only if its sender returns.
  | soon  // It also takes up room for as long as they're away.
  | idle  // The history may mislead.

pub const policy_count = 3

// A value for each policy, by its position.
pub fn per_policy<T: Plain>(value: fn(Policy) -> T) -> [T; policy_count] {
  [value(:odds), value(:soon), value(:idle)]
}

// Whose count of an upload's pieces is meant: the server's, or that of a policy's trial on paper.
pub type Holder = server | trial(Policy)

pub const holders: List<Holder> = [Holder.server] + Policy.all.map(policy => Holder.trial(policy))

// A variant can't be part of an index's key.
pub fn Holder.key(self) -> Int {
  match self {
    :server => -1
    :trial(policy) => Int(policy)
  }
}
