test "roads join up, and squares can be read off the margins" {
  expect draw(Island("+1+.\n2.+H\n+++~")) == [
    "    A  B  C  D",
    " 1  ┌──1──┐  .",
    " 2  2  .  ├─[H]",
    " 3  └─────┘ ~~~",
  ]
}
