test "a name is blank just if nothing of it is compared" (name: Text) {
  expect is_blank(name) == key(name).is_empty()
}
