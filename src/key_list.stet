// The keys that a grade allows.
import ./key { Key }

pub type KeyList = unlimited | only(Set<Key>)

// The spelling counts, and so does the mode.
pub fn KeyList.allows(self, signature: Key) -> Bool {
  match self {
    :unlimited => true
    :only(listed) => listed.has(signature)
  }
}
