import ../array
import ../bots as plain_bots { Lag }
import ../compare
import ../helpers { full_layout, layout_of, layout_with, shuffled_entries }
import ../state { Field }
import ./dice { Leap }

// Compares each lane with the plain check, and returns how many were clean. Lane 0 is given a clean
// match if there is one, so that the others are played to the end.
fn expect_same_as_plain(layout: Layout, seed: Int, size: Size, most_delay: Lag) -> Int {
  var expected = List.filled_by(lane_count, number => {
    verdict = compare.check(layout, plain_bots.make_match(seed, number, size, most_delay))
    effort: Effort? = if verdict.desync is none { verdict.effort } else { none }
    (number, effort)
  })

  expected.swap(0, expected.find_where(((_, effort)) => effort is not none) else 0)
  bots = Bots(seed, array.filled_by(lane => expected[lane].0), Leap(size), most_delay)
  efforts = tally_clean_matches(Packer(layout), bots, size).map(tally => tally?.effort())
  expect efforts == expected.map(((_, effort)) => effort)
  efforts.count(effort => effort is not none)
}

type Short = Int where 0 <= it <= 40
type ShortLag = Int where 1 <= it <= 12

test "each lane has the plain check's verdict" (
  seed: Int,
  cuts: List<(Field, u8)>,
  size: Short,
  most_delay: ShortLag,
) {
  _ = expect_same_as_plain(
    layout_of(shuffled_entries(seed, cuts.first_items(2))),
    seed,
    size,
    most_delay,
  )
}

test "a field that goes wrong in only some matches is caught in just those" {
  (field, width, size) = each(
    (Field.sweeper(1, :score), 0, 30),
    (:sweeper(2, :score), 3, 200),
    (:sweeper(0, :stun), 0, 100),
    (:sweeper(3, :stun), 2, 100),
    (:sweeper(3, :held), 0, 3),
    (:sweeper(1, :load), 3, 30),
    (:world(:wind), 0, 33),
    (:world(:clock), 4, 17),
  )

  expect 0 < expect_same_as_plain(layout_with(field, width), 1, size, 5) < lane_count
}

test "delays can be as long as is allowed, and longer than the match" {
  set_time_limit(120s)
  expect expect_same_as_plain(full_layout(), 1, each(1, 20, 260), 255) == lane_count
}

test "the lanes stop early if the first match goes wrong" {
  bots = Bots(1, [1; lane_count], Leap(max_frames), 8)
  expect tally_clean_matches(Packer(Layout.empty()), bots, max_frames)
    == List.filled(lane_count, none)
}

test "the lanes stop early if the first match goes wrong, even if a later one is clean" {
  layout = layout_with(:sweeper(1, :load), 3)
  is_clean = List.filled_by(
    lane_count,
    number => compare.check(layout, plain_bots.make_match(1, number, 30, 5)).desync is none,
  )
  failing = is_clean.find(false) else panic("no match fails")
  clean = is_clean.find(true) else panic("no match is clean")

  bots = Bots(1, array.filled_by(lane => if lane == 0 { failing } else { clean }), Leap(30), 5)
  expect tally_clean_matches(Packer(layout), bots, 30) == List.filled(lane_count, none)
}
