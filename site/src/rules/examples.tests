import ./helpers { no_trouble }

test "only the sensible example is free of trouble" {
  for example in Example.all {
    expect (example.build().trouble() == no_trouble) == (example == :sensible)
  }
}
