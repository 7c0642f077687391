// Lemmas for the claims in places.stet.
part of places

spec fn have_no_slash(names: [[u8]]) -> Bool {
  every name in names { not name.has('/') }
}

proof fn parts_have_no_slash(path: [u8]) {
  decreases path.size
  claim have_no_slash(path.parts('/'))

  end = path.find_or_end('/')
  if end < path.size { parts_have_no_slash(path[end + 1..]) }
}

proof fn resolved_has_no_slash(parts: [[u8]]) {
  require have_no_slash(parts)
  claim have_no_slash(resolved(parts))

  if parts.size > 0 { resolved_has_no_slash(parts[..parts.size - 1]) }
}

proof fn key_opens_with_first_name(names: [[u8]]) {
  require names.size > 0
  claim key_of(names) == "/" + names[0] + key_of(names[1..])
  prove names == [names[0]] + names[1..]

  flat_map_join([names[0]], names[1..], name => name + "/")
}

// The slash that follows a name marks where it ends.
proof fn first_names_match(name: [u8], rest: [u8], other: [u8], other_rest: [u8]) {
  require not name.has('/'), not other.has('/'), rest.starts_with("/"), other_rest.starts_with("/")
  claim ("/" + other + other_rest).starts_with("/" + name + rest)
    == (other == name and other_rest.starts_with(rest))

  short = "/" + name + rest
  long = "/" + other + other_rest
  if long.starts_with(short) {
    prove short[name.size + 1] == '/' and long[name.size + 1] == '/'
    prove long[other.size + 1] == '/'
    prove if other.size < name.size { short[other.size + 1] == name[other.size] }
    prove if name.size < other.size { long[name.size + 1] == other[name.size] }
    prove other.size == name.size
    prove other == long[1..name.size + 1] and name == short[1..name.size + 1]
    prove other_rest == long[name.size + 1..] and rest == short[name.size + 1..]
  }
}

proof fn keys_nest_as_names_do(outer: [[u8]], inner: [[u8]]) {
  require have_no_slash(outer), have_no_slash(inner)
  claim key_of(inner).starts_with(key_of(outer)) == outer.is_prefix_of(inner)

  if outer.size > 0 {
    key_opens_with_first_name(outer)
    if inner.size > 0 {
      key_opens_with_first_name(inner)
      keys_nest_as_names_do(outer[1..], inner[1..])
      first_names_match(outer[0], key_of(outer[1..]), inner[0], key_of(inner[1..]))
      prove outer.is_prefix_of(inner)
        == (outer[0] == inner[0] and outer[1..].is_prefix_of(inner[1..]))
    }
  }
}

proof fn plain_names_are_kept(names: [[u8]]) {
  require every name in names { name != "" and name != "." and name != ".." }
  claim resolved([""] + names) == names

  if names.size > 0 {
    plain_names_are_kept(names[..names.size - 1])
    prove ([""] + names)[..names.size] == [""] + names[..names.size - 1]
  }
}

proof fn key_joins_names(names: [[u8]]) {
  require names.size > 0
  claim key_of(names) == "/" + names.join("/") + "/"

  if names.size > 1 { key_joins_names(names[..names.size - 1]) }
}
