// Tells a sitting's folder from another that has taken its name.
import file_details
import io
import unix

// The lock has to be held for as long as this is used. Otherwise the folder could be removed, and
// its identity given to a new one.
pub type LockedFolder { pub readonly path: Path, identity: unix.Metadata }

pub fn LockedFolder.new(take path: Path, lock: io.Lock) -> LockedFolder {
  LockedFolder { path, identity: file_details.metadata_of(lock.file) }
}

// Says whether the path now leads to a different folder. If it leads to none, a save fails anyway.
pub fn LockedFolder.is_replaced(self) -> Bool {
  found = file_details.metadata(@path, follow: true) else return false
  found.kind is :folder and not found.is_same_file(@identity)
}
