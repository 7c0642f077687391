// Gives each directory a number. One is looked up by its parent's number and its own name, since
// hashing the whole path of each ancestor of a deep place would take quadratic time.
import ./places { Place }

// The root is number 0. For the proofs, `keys` has each directory's key, as a Place would.
pub type Directories {
  children: Map<(Size, List<u8>), Size>,
  pub readonly keys: ProofOnly<List<List<u8>>>,
}
  claim @keys.size == @children.size + 1 and @keys[0] == "/"
  claim every key in @keys { key.ends_with("/") }
  claim every (parent, name), child in @children {
    parent < child < @keys.size and not name.has('/') and @keys[child] == @keys[parent] + name + "/"
  }

  claim every number in 1..@keys.size {
    any _, child in @children { child == number }
  }

  // No directory has two numbers.
  claim every number, key in @keys {
    every other in 0..number { @keys[other] != key }
  }

pub fn Directories.new() -> Directories {
  Directories { children: Map(), keys: proof_only([['/']]) }
}

// The numbers of the directories from the root down to `place`, which comes last.
pub fn Directories.trail_to(edit self, place: Place) -> List<Size> {
  claim (old @keys).is_prefix_of(@keys)
  claim every number in result { number < @keys.size and place.key.starts_with(@keys[number]) }
  claim every number, key in @keys {
    if place.key.starts_with(key) { result.has(number) }
  }

  claim result.size > 0 and @keys[result[result.size - 1]] == place.key

  var trail: List<Size> = [0], current: Size = 0, start = 1
  for end in 1..place.key.size {
    // `start` is where the current name began.
    invariant 1 <= start <= end and not place.key[start..end].has('/')
    invariant current < @keys.size and @keys[current] == place.key[..start]
    invariant every number in trail { number < @keys.size and place.key.starts_with(@keys[number]) }
    invariant every slash in 0..end {
      if place.key[slash] == '/' {
        any number in trail { @keys[number].size == slash + 1 }
      }
    }

    if place.key[end] == '/' {
      current = @number_of(current, place.key[start..end])
      trail.push(current)
      start = end + 1
    }
  }

  trail
}

fn Directories.number_of(edit self, parent: Size, name: [u8]) -> Size {
  proved require parent < @keys.size and not name.has('/')
  claim (old @keys).is_prefix_of(@keys)
  claim result < @keys.size and @keys[result] == @keys[parent] + name + "/"

  entry = (parent, copy name)
  if @children.get(entry) is some(known) { return known }

  number = @children.size + 1
  @children[entry] = number
  @keys = proof_only(@keys + [@keys[parent] + name + "/"])
  number
}
