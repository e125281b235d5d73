package main

import (
	"testing"
)

// expectBoard checks that a plan adds just these lines to what the feed prints without one.
func expectBoard(t *testing.T, planPath, feed, want string) {
	t.Helper()
	before, _ := replayed(t, feed)
	if out, _ := replayed(t, feed, planPath); out != before+want {
		t.Errorf("got\n%s", out)
	}
}

func TestTheSamplePlan(t *testing.T) {
	expectBoard(t, samplePlan, sampleFeed(),
		`route 1, block 12 forward: collected, lifts 2 of 2, last visit by T1 at 07:00:45
route 1, block 25 forward: passed, lifts 0 of 1, last visit by T1 at 07:01:05 (skipped)
route 1, block 56 forward: unsure, lifts 0 of 1, last visit by T1 at 07:01:50
route 1, block 23 either: collected, lifts 1 of 1, last visit by T1 at 07:03:10
route 1, block 14 backward: waiting, lifts 0 of 1
route 1: 2 collected, 1 unsure, 0 begun, 1 passed, 1 waiting, 1 skipped
no extras
`)
}

func TestASecondTrucksPassesAndTheExtrasAreShown(t *testing.T) {
	plan := `{"routes": [{"id": 9}, {"id": 4, "entries": [{"block": 14, "side": "forward", "need": 2}]}]}`
	expectBoard(t, fileWith(t, plan), sampleFeed(),
		`route 4, block 14 forward: passed, lifts 0 of 2, last visit by T2 at 07:00:30
route 9: 0 collected, 0 unsure, 0 begun, 0 passed, 0 waiting, 0 skipped
route 4: 0 collected, 0 unsure, 0 begun, 1 passed, 0 waiting, 0 skipped
extra, block 12 forward: lifts 2
extra, block 23 backward: lifts 1
`)
}

func TestTheBoardIsShownEvenIfNoMessageWasAccepted(t *testing.T) {
	for _, feed := range []string{"", `{"truck": "B", "lift": 1}`} {
		expectBoard(t, fileWith(t, `{"routes": []}`), feed, "no extras\n")
	}
}
