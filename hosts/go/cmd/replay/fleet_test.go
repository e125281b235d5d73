package main

import (
	"encoding/json"
	"fmt"
	"slices"
	"strings"
	"testing"

	"streetmatch"
)

// anHourLater is a report from this truck, long after the sample feed.
func anHourLater(truck string) string {
	return `{"truck": "` + truck + `", "at": "2027-01-08T08:00:00Z", "position": {"latitude": 44.95, "longitude": -93.247}}`
}

func TestTheBlockWhereARadioDiedIsNotServed(t *testing.T) {
	out, _ := replayed(t, strings.Join(sampleLines()[:6], "")+anHourLater("T2"))
	if !strings.Contains(out, "T1 07:00:20 block 12 forward: in_gap, lifts 1 (partial)\n") {
		t.Errorf("got\n%s", out)
	}
}

func TestARadioThatStaysDeadServesTheSameAsOneThatComesBack(t *testing.T) {
	served := func(feed string) []string {
		out, _ := replayed(t, feed)
		return slices.DeleteFunc(slices.Sorted(strings.Lines(out)), func(line string) bool {
			return !strings.Contains(line, "served")
		})
	}

	lines := sampleLines()
	for cut := range len(lines) + 1 {
		feed := strings.Join(lines[:cut], "")
		if dead, back := served(feed+anHourLater("T3")), served(feed+anHourLater("T1")); !slices.Equal(dead, back) {
			t.Errorf("after message %d, a dead radio serves %q, and one that comes back %q", cut, dead, back)
		}
	}
}

func TestTheTimeOfAReportThatTheLibraryRefusesStillCounts(t *testing.T) {
	out, log := replayed(t, sampleFeed()+
		`{"truck": "T2", "at": "2027-01-08T08:00:00Z", "position": {"latitude": 0, "longitude": 0}}`, samplePlan)
	if log != "message 26: streetmatch: the report is near no street\n" || !strings.Contains(out, "block 23 either: unsure") {
		t.Errorf("got log %q and\n%s", log, out)
	}
}

func TestEachShiftOfTheSampleFeedNumbersItsOwnPasses(t *testing.T) {
	network := must(loadNetwork(sampleNetwork))
	for truck, want := range map[string][]string{"T1": {"1", "2", "3", "4", "5"}, "T2": {"1", "2", "break", "3"}} {
		tracker := must(network.NewTracker(streetmatch.StandardSettings()))
		var steps []streetmatch.Step
		var m message
		for _, line := range sampleLines() {
			m = message{}
			if err := json.Unmarshal([]byte(line), &m); err != nil {
				t.Fatal(err)
			}
			if m.Truck == truck {
				steps = append(steps, must(push(tracker, m)).Steps...)
			}
		}

		var got []string
		for _, step := range append(steps, must(tracker.Finish(m.At)).Steps...) {
			if pass, ok := step.(streetmatch.Pass); ok {
				got = append(got, fmt.Sprint(pass.Number))
			} else {
				got = append(got, "break")
			}
		}
		if !slices.Equal(got, want) {
			t.Errorf("%s has %q", truck, got)
		}
	}
}
