// Absolute paths on the machine that the table came from. They're bytes, as they are to the kernel,
// and are never looked up on this machine.
part proofs/places

// The key is the path with a slash after each name, as in "/data/". That last slash is what stops
// /data from being a prefix of /database.
pub type Place { pub readonly key: List<u8> }
  claim @key.size > 0 and @key[0] == '/' and @key[@key.size - 1] == '/'
  claim @key != "//"

// The names that lead from the root to where a path ends up, given the parts between its slashes.
pub spec fn resolved(parts: [[u8]]) -> [[u8]] {
  last = parts.last() else return []
  before = resolved(parts[..parts.size - 1])
  if last == "" or last == "." { return before }
  if last == ".." { before[..max(before.size - 1, 0)] } else { before + [last] }
}

pub spec fn names_in(path: [u8]) -> [[u8]] { resolved(path.parts('/')) }

pub spec fn key_of(names: [[u8]]) -> [u8] { "/" + names.flat_map(name => name + "/") }

// Returns none unless the path is absolute. `.`, `..` and extra slashes are resolved by spelling,
// since a mount table says nothing about symbolic links.
pub fn Place.parse(path: [u8]) -> Place? {
  claim (result is not none) == path.starts_with("/")
  claim if result is some(place) { place.key == key_of(names_in(path)) }

  if not path.starts_with("/") { return none }

  var names = List<[u8]>()
  for name in path.split('/') {
    // `names` is where the parts that have been seen so far lead.
    invariant _rest.remaining() == path.parts('/')[path.parts('/').size - _rest.remaining().size..]
    invariant names == resolved(path.parts('/')[..path.parts('/').size - _rest.remaining().size])

    if name == ".." {
      _ = names.pop()  // The root is its own parent.
    } else if name != "" and name != "." {
      names.push(name)
    }
  }

  var key: List<u8> = ['/']
  for name in names {
    key.extend(name)
    key.push('/')
  }

  Place { key }
}

pub fn Place.is_root(self) -> Bool { @key.size == 1 }

// The usual spelling, in which only the root ends with a slash.
pub fn Place.path(self) -> [u8] {
  claim if @key == "/" { result == "/" } else { result + "/" == @key }

  if @is_root() { @key } else { @key[..@key.size - 1] }
}

// Whether `inner` is this place or somewhere below it.
pub fn Place.contains(self, inner: Place) -> Bool {
  // Only whole names match, so /data doesn't contain /database.
  claim result == (@is_root() or inner.path() == @path() or inner.path().starts_with(@path() + "/"))

  inner.key.starts_with(@key)
}

// Between the places that two paths name, `contains` goes by whole names from the root down.
pub proof fn contains_goes_by_names(outer_path: [u8], inner_path: [u8]) {
  claim if Place.parse(outer_path) is some(outer) and Place.parse(inner_path) is some(inner) {
    outer.contains(inner) == names_in(outer_path).is_prefix_of(names_in(inner_path))
  }

  keys_nest_as_names_do(names_in(outer_path), names_in(inner_path))
}

// A path as the kernel writes it, with no `.`, `..` or extra slash, is taken byte for byte.
pub proof fn tidy_path_is_kept(path: [u8]) {
  require path.starts_with("/")
  require every name in path[1..].parts('/') { name != "" and name != "." and name != ".." }
  claim if Place.parse(path) is some(place) { place.path() == path }

  names = path[1..].parts('/')
  prove path.parts('/') == [""] + names
  plain_names_are_kept(names)
  key_joins_names(names)
}
