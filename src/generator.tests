import ./script

test "a made-up script can be read, and is the same for the same seed" (
  seed: u64,
  members: MemberCount,
  moves: u8,
) {
  text = generate(seed, members, moves)
  expect script.parse(text).steps.size == Int(moves) + 5
  expect text == generate(seed, members, moves)
}
