// The arm counts for its $4,000 bid, the controller for its $300 of scrap and not its $250 bid, and
// the turntable for its $500 of scrap. So the parts' total is $4,800.
fn against(whole_bid: Amount?) -> Contest {
  Contest {
    whole_bid,
    parts: [
      PartPrice { scrap: 1_200, best_bid: 4_000 },
      PartPrice { scrap: 300, best_bid: 250 },
      PartPrice { scrap: 500, best_bid: none },
    ],
  }
}

const lots: List<Lot> = [:whole, :part(0), :part(1), :part(2)]

test "a whole bid that's a dollar short loses" {
  contest = against(4_799)
  expect contest.leader() is :parts and contest.proceeds() == 4_800
  expect (contest.needs(:whole), contest.needs(:parts)) == (1, 0)
  expect lots.map(lot => contest.is_winning(lot)) == [false, true, false, false]
  expect lots.map(lot => contest.bid_to_win(lot)) == [4_800, 4_001, 300, 500]
}

test "a tie goes to the whole bid" {
  contest = against(4_800)
  expect contest.leader() is :whole and contest.proceeds() == 4_800
  expect (contest.needs(:whole), contest.needs(:parts)) == (0, 1)
  expect lots.map(lot => contest.is_winning(lot)) == [true, false, false, false]
}

test "a part's bid has to pass its scrap value before it helps its side" {
  contest = against(6_000)
  expect contest.needs(:parts) == 1_201
  expect lots.map(lot => contest.least_bid(lot)) == [6_001, 4_001, 251, 1]
  expect lots.map(lot => contest.bid_to_win(lot)) == [6_001, 5_201, 1_501, 1_701]
}

test "with no whole bid, a cell goes in parts even if they're worth nothing" {
  contest = Contest {
    whole_bid: none,
    parts: List.filled(2, PartPrice { scrap: 0, best_bid: none }),
  }

  expect contest.leader() is :parts and contest.proceeds() == 0
  expect contest.needs(:whole) == 1 and not contest.is_winning(:part(0))
}
