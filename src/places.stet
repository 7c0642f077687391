// Absolute paths on the machine that the table came from. They're bytes, as they are to the kernel,
// and are never looked up on this machine.

// The key is the path with a slash after each name, as in "/data/". That last slash is what stops
// /data from being a prefix of /database.
pub type Place { pub readonly key: List<u8> }
  claim @key.size > 0 and @key[0] == '/' and @key[@key.size - 1] == '/'
  claim @key != "//"

// Returns none unless the path is absolute. `.`, `..` and extra slashes are resolved by spelling,
// since a mount table says nothing about symbolic links.
pub fn Place.parse(path: [u8]) -> Place? {
  claim (result is not none) == path.starts_with("/")

  if not path.starts_with("/") { return none }

  var names = List<[u8]>()
  for name in path.split('/') {
    if name == ".." {
      _ = names.pop()  // The root is its own parent.
    } else if name != "" and name != "." {
      names.push(name)
    }
  }

  var key: List<u8> = ['/']
  for name in names {
    key.extend(name)
    key.push('/')
  }

  Place { key }
}

pub fn Place.is_root(self) -> Bool { @key.size == 1 }

// The usual spelling, in which only the root ends with a slash.
pub fn Place.path(self) -> [u8] {
  if @is_root() { @key } else { @key[..@key.size - 1] }
}

// Whether `inner` is this place or somewhere below it.
pub fn Place.contains(self, inner: Place) -> Bool {
  // Only whole names match, so /data doesn't contain /database.
  claim result == (@is_root() or inner.path() == @path() or inner.path().starts_with(@path() + "/"))

  inner.key.starts_with(@key)
}
