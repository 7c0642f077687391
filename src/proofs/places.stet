// Lemmas for the claims in places.stet.
part of places

spec fn have_no_slash(names: [[u8]]) -> Bool {
  every name in names { not name.has('/') }
}

proof fn key_opens_with_first_name(names: [[u8]]) {
  require names.size > 0
  claim key_of(names) == "/" + names[0] + key_of(names[1..])
}

proof fn keys_nest_as_names_do(outer: [[u8]], inner: [[u8]]) {
  require have_no_slash(outer), have_no_slash(inner)
  claim key_of(inner).starts_with(key_of(outer)) == outer.is_prefix_of(inner)

  if outer.size > 0 {
    key_opens_with_first_name(outer)
    if inner.size > 0 {
      key_opens_with_first_name(inner)
      keys_nest_as_names_do(outer[1..], inner[1..])
    }
  }
}

proof fn plain_names_are_kept(names: [[u8]]) {
  require every name in names { name != "" and name != "." and name != ".." }
  claim resolved([""] + names) == names

  if names.size > 0 { plain_names_are_kept(names[..names.size - 1]) }
}

proof fn key_joins_names(names: [[u8]]) {
  require names.size > 0
  claim key_of(names) == "/" + names.join("/") + "/"

  if names.size > 1 { key_joins_names(names[..names.size - 1]) }
}
