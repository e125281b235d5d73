package streetmatch

import (
	"errors"
	"math"
	"testing"
	"time"
)

// longStreet is a straight road whose last block is one-way.
func longStreet(count int64) *Network {
	corners, blocks := straightRoad(count, 50)
	blocks[count-1].OneWay = true
	return must(NewNetwork(corners, blocks))
}

func passAlong(number, block int64, direction Direction, coverage Coverage, lifts, left int) Pass {
	return Pass{Number: number, Block: block, Direction: direction, Coverage: coverage, Lifts: lifts, Left: second(left)}
}

func TestABoardArrivesWhole(t *testing.T) {
	entries := []Entry{
		{1, ForwardSide, 1}, {2, BackwardSide, 1}, {3, ForwardSide, 2}, {4, ForwardSide, 1}, {5, EitherSide, 3},
	}
	board := must(longStreet(10).NewBoard([]Route{{7, entries}, {3, nil}}))
	collect() // Only the board refers to the network now.

	partial := passAlong(6, 5, Backward, Served, 1, 60)
	partial.Partial = true
	for _, pass := range []Pass{
		passAlong(1, 2, Backward, Driven, 0, 10),
		passAlong(2, 3, Forward, Served, 1, 20),
		passAlong(3, 4, Forward, InGap, 6, 30),
		passAlong(5, 5, Forward, Served, 2, 50),
		partial,
		passAlong(7, 9, Backward, Served, 4, 70),
		passAlong(8, 2, Forward, Served, 5, 80),
	} {
		expectEqual(t, must(board.Record(-9, pass)), true)
		expectEqual(t, must(board.Record(-9, pass)), false)
	}

	expectEqual(t, must(board.Route(7)), []Line{
		{entries[0], Waiting, 0, nil, true},
		{entries[1], Passed, 0, &Visit{-9, second(10)}, true},
		{entries[2], Begun, 1, &Visit{-9, second(20)}, true},
		{entries[3], Unsure, 0, &Visit{-9, second(30)}, false},
		{entries[4], Collected, 3, &Visit{-9, second(60)}, false},
	})
	expectEqual(t, must(board.Route(3)), []Line{})
	expectEqual(t, must(board.Summary()), []Progress{{7, 1, 1, 1, 1, 1, 3}, {Route: 3}})
	expectEqual(t, must(board.Extras()), []Extra{{2, Forward, 5}, {9, Backward, 4}})
}

func TestAnEmptyPlanIsAccepted(t *testing.T) {
	board := must(longStreet(10).NewBoard(nil))
	expectEqual(t, must(board.Summary()), []Progress{})
	expectEqual(t, must(board.Extras()), []Extra{})
	if _, err := board.Route(0); !errors.Is(err, ErrUnknownRoute) {
		t.Errorf("an unknown route gave %v", err)
	}
}

func TestFaultyPlansAreRefused(t *testing.T) {
	first := Route{7, []Entry{{1, EitherSide, 1}}}
	for want, second := range map[string]Route{
		"route 7 is listed twice":                                                {7, nil},
		"in route 3, block 99 is unknown":                                        {3, []Entry{{99, ForwardSide, 1}}},
		`in route 3, block 2 has the unknown side ""`:                            {3, []Entry{{2, "", 1}}},
		"in route 3, block 10 is one-way, so it has no backward side":            {3, []Entry{{10, BackwardSide, 1}}},
		"in route 3, block 2 has a need below 1":                                 {3, []Entry{{2, ForwardSide, 0}}},
		"in route 3, block 1 has an earlier entry that could take the same pass": {3, []Entry{{1, BackwardSide, 1}}},
	} {
		if _, err := longStreet(10).NewBoard([]Route{first, second}); err == nil || err.Error() != "streetmatch: "+want {
			t.Errorf("got %v, want %q", err, want)
		}
	}
}

func TestFaultyPassesAreRefused(t *testing.T) {
	entry := Entry{10, EitherSide, 1}
	board := must(longStreet(10).NewBoard([]Route{{1, []Entry{entry}}}))
	must(board.Record(2, passAlong(1, 1, Forward, Served, math.MaxInt, 0)))
	good := passAlong(1, 10, Forward, Served, 1, 0)
	for _, c := range []struct {
		spoil func(*Pass)
		want  error
	}{
		{func(p *Pass) { p.Block = 99 }, ErrUnknownBlock},
		{func(p *Pass) { p.Direction = "" }, ErrBadDirection},
		{func(p *Pass) { p.Direction = "either" }, ErrBadDirection},
		{func(p *Pass) { p.Coverage = "" }, ErrBadCoverage},
		{func(p *Pass) { p.Direction = Backward }, ErrWrongWay},
		{func(p *Pass) { p.Number = 0 }, ErrBadNumber},
		{func(p *Pass) { p.Lifts = 0 }, ErrBadLifts},
		{func(p *Pass) { p.Coverage = Driven }, ErrBadLifts},
		{func(p *Pass) { p.Coverage, p.Lifts = InGap, math.MinInt }, ErrBadLifts},
		{func(p *Pass) { p.Block = 1 }, ErrTooManyLifts},
		{func(p *Pass) { p.Left = latest.Add(time.Microsecond) }, ErrBadTime},
		{func(p *Pass) { p.Left = earliest.Add(-time.Microsecond) }, ErrBadTime},
	} {
		pass := good
		c.spoil(&pass)
		if isNew, err := board.Record(1, pass); isNew || !errors.Is(err, c.want) {
			t.Errorf("%+v gave %v, want %v", pass, err, c.want)
		}
	}

	expectEqual(t, must(board.Route(1)), []Line{{Entry: entry, State: Waiting}})
	expectEqual(t, must(board.Extras()), []Extra{{1, Forward, math.MaxInt}})
	expectEqual(t, must(board.Record(1, good)), true)
	expectEqual(t, must(board.Route(1))[0].State, Collected)
}

func TestAPassCanLeaveAtAnyTimeThatTheLibraryHolds(t *testing.T) {
	board := must(longStreet(10).NewBoard([]Route{{1, []Entry{{1, ForwardSide, 1}}}}))
	for shift, left := range []time.Time{earliest, {}, latest} {
		must(board.Record(int64(shift), Pass{Number: 1, Block: 1, Direction: Forward, Coverage: Driven, Left: left}))
		expectEqual(t, must(board.Route(1))[0].LastVisit, &Visit{int64(shift), left.UTC()})
	}
}

func TestANeedCanBeChanged(t *testing.T) {
	plan := []Route{{7, []Entry{{1, ForwardSide, 2}, {2, EitherSide, 3}}}, {3, []Entry{{1, BackwardSide, 2}}}}
	network := longStreet(10)
	board, other := must(network.NewBoard(plan)), must(network.NewBoard(plan))
	must(board.Record(1, passAlong(1, 2, Backward, Served, 2, 60)))
	expectEqual(t, board.ChangeNeed(7, 1, ForwardSide, math.MaxInt), nil)
	expectEqual(t, board.ChangeNeed(7, 2, EitherSide, 2), nil)
	expectEqual(t, board.ChangeNeed(3, 1, BackwardSide, 5), nil)

	expectEqual(t, must(board.Route(7)), []Line{
		{Entry{1, ForwardSide, math.MaxInt}, Waiting, 0, nil, true},
		{Entry{2, EitherSide, 2}, Collected, 2, &Visit{1, second(60)}, false},
	})
	expectEqual(t, must(board.Route(3)), []Line{{Entry: Entry{1, BackwardSide, 5}, State: Waiting}})
	expectEqual(t, must(board.Summary()), []Progress{{7, 1, 0, 0, 0, 1, 1}, {Route: 3, Waiting: 1}})

	// Neither the caller's plan nor another board that was made from it has changed.
	expectEqual(t, plan[1].Entries[0].Need, 2)
	expectEqual(t, must(other.Route(3))[0].Need, 2)
}

func TestFaultyChangesOfNeedAreRefused(t *testing.T) {
	entries := []Entry{{1, ForwardSide, 2}, {2, EitherSide, 3}}
	board := must(longStreet(10).NewBoard([]Route{{7, entries}}))
	must(board.Record(1, passAlong(1, 1, Forward, Served, 2, 60)))
	expectEqual(t, board.ChangeNeed(9, 1, ForwardSide, 1), ErrUnknownRoute)
	expectEqual(t, board.ChangeNeed(7, 5, ForwardSide, 1), ErrUnknownEntry)
	expectEqual(t, board.ChangeNeed(7, 2, ForwardSide, 1), ErrUnknownEntry)
	expectEqual(t, board.ChangeNeed(7, 1, "", 1), ErrBadSide)
	expectEqual(t, board.ChangeNeed(7, 1, ForwardSide, 0), ErrLowNeed)
	expectEqual(t, board.ChangeNeed(7, 1, ForwardSide, 3), ErrAlreadyCollected)
	expectEqual(t, must(board.Route(7)), []Line{
		{entries[0], Collected, 2, &Visit{1, second(60)}, false},
		{Entry: entries[1], State: Waiting},
	})
}
