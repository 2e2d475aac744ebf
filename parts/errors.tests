test "each zero byte in an id is written out, and nothing else is" {
  expect MergeError.repeated_reward("\0a\\\n\0\0").explain()
    == "the rules list the reward \\0a\\\n\\0\\0 more than once"
}
