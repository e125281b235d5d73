package main

import (
	"encoding/json"
	"errors"
	"fmt"
	"io"
	"os"
	"path/filepath"
	"slices"
	"strings"
	"testing"

	"streetmatch"
)

func must[T any](value T, err error) T {
	if err != nil {
		panic(err)
	}
	return value
}

func planAt(t *testing.T, plan string) string {
	t.Helper()
	path := filepath.Join(t.TempDir(), "plan.json")
	if err := os.WriteFile(path, []byte(plan), 0o600); err != nil {
		t.Fatal(err)
	}
	return path
}

// expectBoard checks that a plan adds just these lines to what the feed prints without one.
func expectBoard(t *testing.T, planPath, feed, want string) {
	t.Helper()
	before, _ := replayed(t, feed)
	if out, _ := replayed(t, feed, planPath); out != before+want {
		t.Errorf("got\n%s", out)
	}
}

func TestTheSamplePlan(t *testing.T) {
	expectBoard(t, samplePlan, strings.Join(sampleLines(t), ""),
		`route 1, block 12 forward: collected, lifts 2 of 2, last visit by T1 at 07:00:45
route 1, block 25 forward: passed, lifts 0 of 1, last visit by T1 at 07:01:05 (skipped)
route 1, block 56 forward: unsure, lifts 0 of 1, last visit by T1 at 07:01:50
route 1, block 23 either: collected, lifts 1 of 1, last visit by T1 at 07:03:10
route 1, block 14 backward: waiting, lifts 0 of 1
route 1: 2 collected, 1 unsure, 0 begun, 1 passed, 1 waiting, 1 skipped
no extras
`)
}

func TestASecondTrucksPassesAndTheExtrasAreShown(t *testing.T) {
	plan := `{"routes": [{"id": 9}, {"id": 4, "entries": [{"block": 14, "side": "forward", "need": 2}]}]}`
	expectBoard(t, planAt(t, plan), strings.Join(sampleLines(t), ""),
		`route 4, block 14 forward: passed, lifts 0 of 2, last visit by T2 at 07:00:30
route 9: 0 collected, 0 unsure, 0 begun, 0 passed, 0 waiting, 0 skipped
route 4: 0 collected, 0 unsure, 0 begun, 1 passed, 0 waiting, 0 skipped
extra, block 12 forward: lifts 2
extra, block 23 backward: lifts 1
`)
}

func TestTheBoardIsShownEvenIfNoMessageWasAccepted(t *testing.T) {
	for _, feed := range []string{"", `{"truck": "B", "lift": 1}`} {
		expectBoard(t, planAt(t, `{"routes": []}`), feed, "no extras\n")
	}
}

func TestEachShiftOfTheSampleFeedNumbersItsOwnPasses(t *testing.T) {
	network := must(loadNetwork(sampleNetwork))
	for truck, want := range map[string][]string{"T1": {"1", "2", "3", "4", "5"}, "T2": {"1", "2", "break", "3"}} {
		tracker := must(network.NewTracker(streetmatch.StandardSettings()))
		var steps []streetmatch.Step
		var m message
		for _, line := range sampleLines(t) {
			m = message{}
			if err := json.Unmarshal([]byte(line), &m); err != nil {
				t.Fatal(err)
			}
			if m.Truck == truck {
				steps = append(steps, must(push(tracker, m)).Steps...)
			}
		}

		var got []string
		for _, step := range append(steps, must(tracker.Finish(m.At)).Steps...) {
			if pass, ok := step.(streetmatch.Pass); ok {
				got = append(got, fmt.Sprint(pass.Number))
			} else {
				got = append(got, "break")
			}
		}
		if !slices.Equal(got, want) {
			t.Errorf("%s has %q", truck, got)
		}
	}
}

func TestEveryPartOfAPlanHasToBeGiven(t *testing.T) {
	network := must(loadNetwork(sampleNetwork))
	const whole = `{"routes": [{"id": 7, "entries": [{"block": 12, "side": "either", "need": 3}]}]}`
	must(loadBoard(network, planAt(t, whole)))
	for part, fault := range map[string]string{
		"7": "null", "12": "null", `"either"`: "null", "3": "null", "entries": "entrys", "]}]}": "",
	} {
		if _, err := loadBoard(network, planAt(t, strings.Replace(whole, part, fault, 1))); err == nil {
			t.Errorf("%q was accepted in place of %s", fault, part)
		}
	}
}

func TestABoardThatCannotBeWrittenIsAnError(t *testing.T) {
	if err := replay([]string{sampleNetwork, samplePlan}, strings.NewReader(""), &fullDisk{}, io.Discard); !errors.Is(err, errFull) {
		t.Errorf("got %v", err)
	}
}

func TestAMalformedMessageDoesNotEndTheShifts(t *testing.T) {
	sample := strings.Join(sampleLines(t), "")
	want, _ := replayed(t, sample, samplePlan)
	for message, wantLog := range map[string]string{
		`{"at": "2046-01-08T07:00:00Z", "lift": 9}`:     "message 26: it needs a truck\n",
		`{"truck": "T2", "at": "2027-01-08T08:00:00Z"}`: "message 26: it needs either a position or a lift\n",
	} {
		out, log := replayed(t, sample+message, samplePlan)
		if out != want || log != wantLog || !strings.Contains(out, "block 23 either: collected") {
			t.Errorf("with %s, got log %q and\n%s", message, log, out)
		}
	}
}

func TestTheTimeOfAReportThatTheLibraryRefusesStillCounts(t *testing.T) {
	out, log := replayed(t, strings.Join(sampleLines(t), "")+
		`{"truck": "T2", "at": "2027-01-08T08:00:00Z", "position": {"latitude": 0, "longitude": 0}}`, samplePlan)
	if log != "message 26: streetmatch: the report is near no street\n" || !strings.Contains(out, "block 23 either: unsure") {
		t.Errorf("got log %q and\n%s", log, out)
	}
}

func TestAFileWithASecondValueIsRefused(t *testing.T) {
	program := build(t)
	twoPlans := planAt(t, `{"routes":[{"id":1}]} {"routes":[{"id":2}]}`)
	twoNetworks := planAt(t, string(must(os.ReadFile(sampleNetwork)))+"{}")
	for faulty, files := range map[string][]string{
		twoPlans:    {sampleNetwork, twoPlans},
		twoNetworks: {twoNetworks, samplePlan},
	} {
		out, log, code := program.run(strings.Join(sampleLines(t), ""), files...)
		if code != 1 || out != "" || !strings.Contains(log, faulty) {
			t.Errorf("got exit code %d, log %q and\n%s", code, log, out)
		}
	}
}

// Each is tried at every place in the feed. Two trucks leave block 12 at once, and the tie goes to the
// one that the feed named first, so a malformed message mustn't count as naming one either.
func TestNoMalformedMessageChangesAnythingButTheLog(t *testing.T) {
	lines := sampleLines(t)
	for _, line := range sampleLines(t) {
		if strings.Contains(line, "T1") {
			lines = append(lines, strings.Replace(line, "T1", "T3", 1))
		}
	}
	want, _ := replayed(t, strings.Join(lines, ""), samplePlan)

	const position, lift = `, "position": {"latitude": 44.95, "longitude": -93.25}`, `, "lift": 1`
	for _, message := range []string{
		`"truck": ""` + position, `"truck": null` + lift, `"truck": "T3"`, `"truck": "T1"` + position + lift,
	} {
		for _, at := range []string{`null`, `"2027-01-08T07:00:12Z"`, `"2046-01-08T07:00:00Z"`} {
			for i := range len(lines) + 1 {
				feed := slices.Insert(slices.Clone(lines), i, `{"at": `+at+`, `+message+"}\n")
				out, log := replayed(t, strings.Join(feed, ""), samplePlan)
				if out != want || !strings.HasPrefix(log, fmt.Sprintf("message %d: it needs", i+1)) || strings.Count(log, "\n") != 1 {
					t.Fatalf("with %s, got log %q and\n%s", feed[i], log, out)
				}
			}
		}
	}
}

func TestOnlyWhiteSpaceMayFollowAPlanOrANetwork(t *testing.T) {
	network := must(loadNetwork(sampleNetwork))
	tails := []string{"{}", "[]", "null", `""`, `{"routes":`}
	for b := range 256 {
		tails = append(tails, string([]byte{byte(b)}))
	}
	for _, tail := range tails {
		for _, space := range []string{"", strings.Repeat("\r\n", 5000)} {
			path := planAt(t, "{}"+space+tail)
			_, planErr := loadBoard(network, path)
			_, networkErr := loadNetwork(path)
			for _, err := range []error{planErr, networkErr} {
				if (err == nil) != strings.Contains(" \t\r\n", tail) || err != nil && !strings.Contains(err.Error(), path) {
					t.Fatalf("with %q at the end, got %v", tail, err)
				}
			}
		}
	}
}
