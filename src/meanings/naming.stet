// What the claims about names mean.
part of naming

pub spec fn read_alike(a: Str, b: Str) -> Bool {
  (ours, theirs) = (keys_of(a), keys_of(b))
  ours.0 == theirs.0 or ours.0 == theirs.1 or ours.1 == theirs.0 or ours.1 == theirs.1
}
