package streetmatch

import (
	"math/rand/v2"
	"reflect"
	"sync"
	"sync/atomic"
	"testing"
	"time"
)

// A day has a plan and its passes. The last blocks are in no route.
type day struct {
	network *Network
	routes  []Route
	passes  []Pass // The shift of the one at i is i / passesPerShift.
	lifts   int    // Of the served passes.
}

const passesPerShift = 1000

func newDay(routes, entries, passes int) day {
	rng := rand.New(rand.NewPCG(5, 5))
	blocks := int64(routes*entries) * 11 / 10
	d := day{network: longStreet(blocks + 1)}
	for r := range routes {
		route := Route{ID: int64(r)}
		for e := range entries {
			side := []Side{ForwardSide, BackwardSide, EitherSide}[rng.IntN(3)]
			route.Entries = append(route.Entries, Entry{int64(r*entries + e + 1), side, 2 + rng.IntN(4)})
		}
		d.routes = append(d.routes, route)
	}

	for i := range passes {
		coverage, lifts := []Coverage{Served, Served, Driven, InGap}[rng.IntN(4)], 1+rng.IntN(3)
		if coverage == Served {
			d.lifts += lifts
		} else if coverage == Driven {
			lifts = 0
		}
		direction := []Direction{Forward, Backward}[rng.IntN(2)]
		d.passes = append(d.passes, passAlong(int64(i%passesPerShift+1), 1+rng.Int64N(blocks), direction, coverage, lifts, rng.IntN(9)))
	}
	return d
}

func (d day) record(board *Board, i int) bool {
	return must(board.Record(int64(i/passesPerShift), d.passes[i]))
}

type answers struct {
	lines   []Line
	summary []Progress
	extras  []Extra
}

func (d day) ask(board *Board) answers {
	all := answers{summary: must(board.Summary()), extras: must(board.Extras())}
	for _, route := range d.routes {
		all.lines = append(all.lines, must(board.Route(route.ID))...)
	}
	return all
}

func (all answers) lifts() (sum int) {
	for _, line := range all.lines {
		sum += line.Lifts
	}
	for _, extra := range all.extras {
		sum += extra.Lifts
	}
	return sum
}

// Four goroutines hand over the same passes in different orders, and ask as they go.
func TestConcurrentCallersRecordEachPassOnce(t *testing.T) {
	d := newDay(4, 100, 3000)
	board := must(d.network.NewBoard(d.routes))
	var callers sync.WaitGroup
	var accepted atomic.Int64
	for caller := range uint64(4) {
		callers.Add(1)
		go func(board Board) {
			defer callers.Done()
			before := d.ask(&board)
			for done, i := range rand.New(rand.NewPCG(6, caller)).Perm(len(d.passes)) {
				if d.record(&board, i) {
					accepted.Add(1)
				}
				if done%50 == 0 {
					now := d.ask(&board)
					for j, line := range now.lines {
						if before.lines[j].State == Collected && line.State != Collected {
							t.Errorf("%+v had been collected", line)
						}
					}
					before = now
				}
			}
		}(*board)
	}
	callers.Wait()

	restarted := must(d.network.NewBoard(d.routes))
	for i := range d.passes {
		d.record(restarted, i)
	}
	expectEqual(t, int(accepted.Load()), len(d.passes))
	expectEqual(t, d.ask(board).lifts(), d.lifts)
	expectEqual(t, d.ask(board), d.ask(restarted))
}

// Four goroutines hand over passes, change needs and ask. Each changes just one route's needs, and
// keeps the accepted ones in the plan, as a service would. Any of them may serve any entry.
func TestConcurrentCallersChangeNeeds(t *testing.T) {
	d := newDay(4, 25, 1200)
	board := must(d.network.NewBoard(d.routes))
	var callers sync.WaitGroup
	for caller, route := range d.routes {
		callers.Add(1)
		go func() {
			defer callers.Done()
			rng := rand.New(rand.NewPCG(7, uint64(caller)))
			for i := caller; i < len(d.passes); i += len(d.routes) {
				d.record(board, i)
				at, need := rng.IntN(len(route.Entries)), 1+rng.IntN(12)
				before := must(board.Route(route.ID))[at]
				err := board.ChangeNeed(route.ID, before.Block, before.Side, need)
				after := must(board.Route(route.ID))[at]
				if err == nil {
					route.Entries[at].Need = need
				} else if err != ErrAlreadyCollected || after.State != Collected || need <= before.Lifts {
					t.Errorf("a need of %d for %+v gave %v", need, before, err)
				}
				expectEqual(t, after.Entry, route.Entries[at])
				if before.State == Collected && after.State != Collected {
					t.Errorf("%+v had been collected", after)
				}
			}
		}()
	}
	callers.Wait()

	restarted := must(d.network.NewBoard(d.routes))
	for i := range d.passes {
		d.record(restarted, i)
	}
	expectEqual(t, d.ask(board).lifts(), d.lifts)
	expectEqual(t, d.ask(board), d.ask(restarted))
}

// lowerNeeds gives every entry a need of 1, which is never refused.
func (d day) lowerNeeds(t *testing.T, board *Board) {
	for _, route := range d.routes {
		for _, entry := range route.Entries {
			if err := board.ChangeNeed(route.ID, entry.Block, entry.Side, 1); err != nil {
				t.Fatal(err)
			}
		}
	}
}

func fastestOf(times int, call func()) time.Duration {
	best := time.Hour
	for range times {
		start := time.Now()
		call()
		best = min(best, time.Since(start))
	}
	return best
}

func TestACitysDay(t *testing.T) {
	d := newDay(300, 500, 500_000)
	board := must(d.network.NewBoard(d.routes))
	recording := fastestOf(1, func() {
		for i := range d.passes {
			d.record(board, i)
		}
	})

	all := d.ask(board)
	t.Logf("recording took %v, a route %v, the summary %v, and %d extras %v", recording,
		fastestOf(5, func() { must(board.Route(150)) }),
		fastestOf(5, func() { must(board.Summary()) }),
		len(all.extras), fastestOf(5, func() { must(board.Extras()) }))
	if recording > 30*time.Second {
		t.Errorf("recording took %v", recording)
	}
	expectEqual(t, len(all.lines), 300*500)
	expectEqual(t, all.lifts(), d.lifts)

	restarted := must(d.network.NewBoard(d.routes))
	for i := range d.passes {
		d.record(restarted, len(d.passes)-1-i)
	}
	if !reflect.DeepEqual(d.ask(restarted), all) {
		t.Error("the passes gave another board in the opposite order")
	}

	changing := fastestOf(1, func() { d.lowerNeeds(t, board) })
	t.Logf("changing every need took %v", changing)
	if changing > 10*time.Second {
		t.Errorf("changing every need took %v", changing)
	}
	for i, line := range d.ask(board).lines {
		if line.Need != 1 || line.Lifts != all.lines[i].Lifts || (line.State == Collected) != (line.Lifts > 0) {
			t.Fatalf("with a need of 1, %+v became %+v", all.lines[i], line)
		}
	}
}

// The day is small, so that the answers are full size by the first time that they're asked for.
func TestCallsDoNotSlowAsPassesPileUp(t *testing.T) {
	d := newDay(2, 50, 200_000)
	for name, call := range map[string]func(*Board){
		"asking":         func(board *Board) { d.ask(board) },
		"changing needs": func(board *Board) { d.lowerNeeds(t, board) },
	} {
		board := must(d.network.NewBoard(d.routes))
		timeAfter := func(from, until int) time.Duration {
			for i := from; i < until; i++ {
				d.record(board, i)
			}
			return fastestOf(200, func() { call(board) })
		}

		if early, late := timeAfter(0, 2000), timeAfter(2000, len(d.passes)); late > 5*early {
			t.Errorf("%s took %v, and after 100 times the passes it took %v", name, early, late)
		}
	}
}
