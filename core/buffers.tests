const no_times = Times { started: 0, ready: 0, due: 0, game_time: 0 }

fn full_chain() -> Chain {
  var chain = Chain.new()
  for _ in 0..3 { chain.add(no_times) }
  chain
}

test "showing a frame drops the older ones that were waiting, and frees their buffers" {
  var chain = full_chain()
  expect chain.picture() == :blank
  chain.show(2, 0)
  expect chain.picture() == :single(Source { frame: 2, buffer: 2 })
  expect chain.next_source() == Source { frame: 3, buffer: 0 }
  expect chain.counts() == Counts { made: 3, shown: 1, blended: 0, dropped: 2, waiting: 0 }
}

test "a frame counts as blended only if it never has the screen to itself" {
  var chain = full_chain()
  chain.show(0, 100)
  expect chain.counts() == Counts { made: 3, shown: 0, blended: 2, dropped: 0, waiting: 1 }
  chain.show(1, 0)
  chain.show(0, 200)
  expect chain.counts() == Counts { made: 3, shown: 1, blended: 2, dropped: 0, waiting: 0 }
}

test "a waiting frame's buffer can be taken back without touching the screen" {
  var chain = full_chain()
  chain.show(0, 0)
  chain.drop_oldest_waiting()
  expect chain.picture() == :single(Source { frame: 0, buffer: 0 })
  expect chain.next_source() == Source { frame: 3, buffer: 1 }
  expect chain.counts() == Counts { made: 3, shown: 1, blended: 0, dropped: 1, waiting: 1 }
}

// The rules are stated with these, so a slip in one would weaken a proof without failing it.
test "a picture names its frames and their buffers" {
  (older, newer) = (Source { frame: 7, buffer: 2 }, Source { frame: 8, buffer: 0 })
  pictures: List<Picture> = [:blank, :single(older), :mix(Mix { older, newer, weight: 1 })]
  expect pictures.map(picture => picture.oldest()) == [none, older, older]
  expect pictures.map(picture => picture.newest()) == [none, older, newer]
  expect pictures.map(picture => [0, 1, 2].filter(buffer => picture.reads(buffer)))
    == [[], [2], [0, 2]]
}
