package streetmatch

import (
	"errors"
	"math"
	"reflect"
	"runtime"
	"sync"
	"sync/atomic"
	"testing"
	"time"
)

func TestAShiftArrivesWhole(t *testing.T) {
	tracker := must(mainStreet().NewTracker(StandardSettings()))
	runtime.GC() // Only the tracker refers to the network now.
	for _, lift := range []Lift{{1, second(8)}, {2, second(15)}, {1, second(8)}, {3, second(50)}} {
		must(tracker.Lift(lift))
	}
	var all Settled
	for _, report := range [][2]int{{0, 395}, {10, 320}, {20, 240}, {30, 160}, {40, 80}, {70, 605}, {80, 700}, {90, 795}} {
		all.add(must(tracker.Report(second(report[0]), place(float64(report[1]), 3))))
	}
	all.add(must(tracker.Finish(second(130))))

	want := Settled{Steps: []Step{
		Pass{Number: 1, Block: 32, Direction: Forward, From: 3, To: 2, Entered: second(0), Left: second(25), Lifts: 2, Coverage: Served},
		Pass{Number: 2, Block: 12, Direction: Backward, From: 2, To: 1, Entered: second(25), Left: second(40), Partial: true, Coverage: InGap},
		Break{LastSeen: second(40), Cause: NoFit},
		Pass{Number: 3, Block: 45, Direction: Forward, From: 4, To: 5, Entered: second(80), Left: second(90), Partial: true, Coverage: InGap},
	}, Unplaced: []Lift{{3, second(50)}}}
	if !reflect.DeepEqual(all, want) {
		t.Errorf("got  %+v\nwant %+v", all, want)
	}
}

func TestBadCallsAreRefused(t *testing.T) {
	network := mainStreet()
	if _, err := network.NewTracker(Settings{}); err == nil {
		t.Error("empty settings were accepted")
	}

	tracker := must(network.NewTracker(StandardSettings()))
	report := func(at time.Time, position Position, want error) {
		t.Helper()
		if _, err := tracker.Report(at, position); !errors.Is(err, want) {
			t.Errorf("at %v: got %v, want %v", at, err, want)
		}
	}
	report(second(10), place(50, 0), nil)
	report(second(10), place(50, 0), ErrOutOfOrder)
	report(second(20), Position{Longitude: math.Inf(1)}, ErrBadPosition)
	report(second(20), place(50, 500), ErrOffNetwork)
	report(time.Time{}, place(50, 0), ErrBadTime)
	report(latest.Add(time.Microsecond), place(50, 0), ErrBadTime)
	report(earliest.Add(-time.Microsecond), place(50, 0), ErrBadTime)
	report(earliest, place(50, 0), ErrOutOfOrder)
	report(latest, place(50, 0), nil)

	if _, err := tracker.Lift(Lift{ID: 1}); !errors.Is(err, ErrBadTime) {
		t.Errorf("a lift with no time gave %v", err)
	}

	must(tracker.Finish(second(20)))
	report(second(30), place(50, 0), ErrFinished)
	if _, err := tracker.Finish(second(20)); !errors.Is(err, ErrFinished) {
		t.Errorf("a second Finish gave %v", err)
	}
}

// Eight trucks share a network. For each, one goroutine reports while three push the same lifts.
func TestConcurrentCallersCountEachLiftOnce(t *testing.T) {
	const lifts = 200
	network := mainStreet()
	var trucks sync.WaitGroup
	for range 8 {
		trucks.Add(1)
		go func() {
			defer trucks.Done()
			tracker := must(network.NewTracker(StandardSettings()))
			var radios sync.WaitGroup
			var accepted atomic.Int64
			for range 3 {
				radios.Add(1)
				go func() {
					defer radios.Done()
					for id := range lifts {
						if must(tracker.Lift(Lift{int64(id), second(id)})) {
							accepted.Add(1)
						}
					}
				}()
			}

			var all Settled
			for at := range lifts {
				all.add(must(tracker.Report(second(at), place(400-2*float64(at), 0))))
			}
			radios.Wait()
			all.add(must(tracker.Finish(second(lifts))))

			total := len(all.Unplaced)
			for _, step := range all.Steps {
				total += step.(Pass).Lifts
			}
			if len(all.Steps) != 2 || accepted.Load() != lifts || total != lifts {
				t.Errorf("%d lifts were accepted, and this was settled: %+v", accepted.Load(), all)
			}
		}()
	}
	trucks.Wait()
}

func TestSettingsReachTheLibrary(t *testing.T) {
	settings := StandardSettings()
	if settings != (Settings{Noise: 10, LongestSilence: 30 * time.Second, LongestBridge: 2 * time.Minute}) {
		t.Errorf("the standard settings are %+v", settings)
	}

	settings.LongestSilence, settings.LongestBridge = 5*time.Second, 9*time.Second
	tracker := must(mainStreet().NewTracker(settings))
	must(tracker.Report(second(0), place(350, 0)))
	steps := must(tracker.Report(second(10), place(300, 0))).Steps
	if len(steps) != 2 || steps[1] != (Break{LastSeen: second(0), Cause: SignalGap}) {
		t.Errorf("got %+v", steps)
	}
}
