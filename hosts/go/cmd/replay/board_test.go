package main

import (
	"encoding/json"
	"errors"
	"fmt"
	"io"
	"os"
	"path/filepath"
	"slices"
	"strings"
	"testing"

	"streetmatch"
)

func must[T any](value T, err error) T {
	if err != nil {
		panic(err)
	}
	return value
}

func planAt(t *testing.T, plan string) string {
	t.Helper()
	path := filepath.Join(t.TempDir(), "plan.json")
	if err := os.WriteFile(path, []byte(plan), 0o600); err != nil {
		t.Fatal(err)
	}
	return path
}

// expectBoard checks that a plan adds just these lines to what the feed prints without one.
func expectBoard(t *testing.T, planPath, feed, want string) {
	t.Helper()
	before, _, _ := replayed(t, feed)
	network := must(loadNetwork("testdata/network.json"))
	var out strings.Builder
	err := replay(network, must(loadBoard(network, planPath)), strings.NewReader(feed), &out, io.Discard)
	if out.String() != before+want || err != nil {
		t.Errorf("got error %v and\n%s", err, &out)
	}
}

func TestTheSamplePlan(t *testing.T) {
	expectBoard(t, "testdata/plan.json", strings.Join(sampleLines(t), ""),
		`route 1, block 12 forward: collected, lifts 2 of 2, last visit by T1 at 07:00:45
route 1, block 25 forward: passed, lifts 0 of 1, last visit by T1 at 07:01:05 (skipped)
route 1, block 56 forward: unsure, lifts 0 of 1, last visit by T1 at 07:01:50
route 1, block 23 either: collected, lifts 1 of 1, last visit by T1 at 07:03:10
route 1, block 14 backward: waiting, lifts 0 of 1
route 1: 2 collected, 1 unsure, 0 begun, 1 passed, 1 waiting, 1 skipped
no extras
`)
}

func TestASecondTrucksPassesAndTheExtrasAreShown(t *testing.T) {
	plan := `{"routes": [{"id": 9}, {"id": 4, "entries": [{"block": 14, "side": "forward", "need": 2}]}]}`
	expectBoard(t, planAt(t, plan), strings.Join(sampleLines(t), ""),
		`route 4, block 14 forward: passed, lifts 0 of 2, last visit by T2 at 07:00:30
route 9: 0 collected, 0 unsure, 0 begun, 0 passed, 0 waiting, 0 skipped
route 4: 0 collected, 0 unsure, 0 begun, 1 passed, 0 waiting, 0 skipped
extra, block 12 forward: lifts 2
extra, block 23 backward: lifts 1
`)
}

func TestTheBoardIsShownEvenIfNoMessageWasAccepted(t *testing.T) {
	for _, feed := range []string{"", `{"truck": "B", "lift": 1}`} {
		expectBoard(t, planAt(t, `{"routes": []}`), feed, "no extras\n")
	}
}

func TestEachShiftOfTheSampleFeedNumbersItsOwnPasses(t *testing.T) {
	network := must(loadNetwork("testdata/network.json"))
	for truck, want := range map[string][]string{"T1": {"1", "2", "3", "4", "5"}, "T2": {"1", "2", "break", "3"}} {
		tracker := must(network.NewTracker(streetmatch.StandardSettings()))
		var steps []streetmatch.Step
		var m message
		for _, line := range sampleLines(t) {
			m = message{}
			if err := json.Unmarshal([]byte(line), &m); err != nil {
				t.Fatal(err)
			}
			if m.Truck == truck {
				steps = append(steps, must(push(tracker, m)).Steps...)
			}
		}

		var got []string
		for _, step := range append(steps, must(tracker.Finish(m.At)).Steps...) {
			if pass, ok := step.(streetmatch.Pass); ok {
				got = append(got, fmt.Sprint(pass.Number))
			} else {
				got = append(got, "break")
			}
		}
		if !slices.Equal(got, want) {
			t.Errorf("%s has %q", truck, got)
		}
	}
}

func TestEveryPartOfAPlanHasToBeGiven(t *testing.T) {
	network := must(loadNetwork("testdata/network.json"))
	const whole = `{"routes": [{"id": 7, "entries": [{"block": 12, "side": "either", "need": 3}]}]}`
	must(loadBoard(network, planAt(t, whole)))
	for part, fault := range map[string]string{
		"7": "null", "12": "null", `"either"`: "null", "3": "null", "entries": "entrys", "]}]}": "",
	} {
		if _, err := loadBoard(network, planAt(t, strings.Replace(whole, part, fault, 1))); err == nil {
			t.Errorf("%q was accepted in place of %s", fault, part)
		}
	}
}

func TestABoardThatCannotBeWrittenIsAnError(t *testing.T) {
	network := must(loadNetwork("testdata/network.json"))
	board := must(loadBoard(network, "testdata/plan.json"))
	if err := replay(network, board, strings.NewReader(""), &fullDisk{}, io.Discard); !errors.Is(err, errFull) {
		t.Errorf("got %v", err)
	}
}

// withSamplePlan replays a feed on the sample network and plan.
func withSamplePlan(t *testing.T, feed string) (out, log string) {
	t.Helper()
	network := must(loadNetwork("testdata/network.json"))
	var outText, logText strings.Builder
	if err := replay(network, must(loadBoard(network, "testdata/plan.json")), strings.NewReader(feed), &outText, &logText); err != nil {
		t.Fatal(err)
	}
	return outText.String(), logText.String()
}

func TestAMalformedMessageDoesNotEndTheShifts(t *testing.T) {
	sample := strings.Join(sampleLines(t), "")
	want, _ := withSamplePlan(t, sample)
	for message, wantLog := range map[string]string{
		`{"at": "2046-01-08T07:00:00Z", "lift": 9}`:     "message 26: it needs a truck\n",
		`{"truck": "T2", "at": "2027-01-08T08:00:00Z"}`: "message 26: it needs either a position or a lift\n",
	} {
		out, log := withSamplePlan(t, sample+message)
		if out != want || log != wantLog || !strings.Contains(out, "block 23 either: collected") {
			t.Errorf("with %s, got log %q and\n%s", message, log, out)
		}
	}
}

func TestTheTimeOfAReportThatTheLibraryRefusesStillCounts(t *testing.T) {
	out, log := withSamplePlan(t, strings.Join(sampleLines(t), "")+
		`{"truck": "T2", "at": "2027-01-08T08:00:00Z", "position": {"latitude": 0, "longitude": 0}}`)
	if log != "message 26: streetmatch: the report is near no street\n" || !strings.Contains(out, "block 23 either: unsure") {
		t.Errorf("got log %q and\n%s", log, out)
	}
}

func TestAFileWithASecondValueIsRefused(t *testing.T) {
	program := build(t)
	twoPlans := planAt(t, `{"routes":[{"id":1}]} {"routes":[{"id":2}]}`)
	twoNetworks := planAt(t, string(must(os.ReadFile("testdata/network.json")))+"{}")
	for faulty, files := range map[string][]string{
		twoPlans:    {"testdata/network.json", twoPlans},
		twoNetworks: {twoNetworks, "testdata/plan.json"},
	} {
		out, log, code := program.run(strings.Join(sampleLines(t), ""), files...)
		if code != 1 || out != "" || !strings.Contains(log, faulty) {
			t.Errorf("got exit code %d, log %q and\n%s", code, log, out)
		}
	}
}

// Each is tried at every place in the feed. Two trucks leave block 12 at once, and the tie goes to the
// one that the feed named first, so a malformed message mustn't count as naming one either.
func TestNoMalformedMessageChangesAnythingButTheLog(t *testing.T) {
	lines := sampleLines(t)
	for _, line := range sampleLines(t) {
		if strings.Contains(line, "T1") {
			lines = append(lines, strings.Replace(line, "T1", "T3", 1))
		}
	}
	want, _ := withSamplePlan(t, strings.Join(lines, ""))

	const position, lift = `, "position": {"latitude": 44.95, "longitude": -93.25}`, `, "lift": 1`
	for _, message := range []string{
		`"truck": ""` + position, `"truck": null` + lift, `"truck": "T3"`, `"truck": "T1"` + position + lift,
	} {
		for _, at := range []string{`null`, `"2027-01-08T07:00:12Z"`, `"2046-01-08T07:00:00Z"`} {
			for i := range len(lines) + 1 {
				feed := slices.Insert(slices.Clone(lines), i, `{"at": `+at+`, `+message+"}\n")
				out, log := withSamplePlan(t, strings.Join(feed, ""))
				if out != want || !strings.HasPrefix(log, fmt.Sprintf("message %d: it needs", i+1)) || strings.Count(log, "\n") != 1 {
					t.Fatalf("with %s, got log %q and\n%s", feed[i], log, out)
				}
			}
		}
	}
}

func TestOnlyWhiteSpaceMayFollowAPlanOrANetwork(t *testing.T) {
	network := must(loadNetwork("testdata/network.json"))
	tails := []string{"{}", "[]", "null", `""`, `{"routes":`}
	for b := range 256 {
		tails = append(tails, string([]byte{byte(b)}))
	}
	for _, tail := range tails {
		for _, space := range []string{"", strings.Repeat("\r\n", 5000)} {
			path := planAt(t, "{}"+space+tail)
			_, planErr := loadBoard(network, path)
			_, networkErr := loadNetwork(path)
			for _, err := range []error{planErr, networkErr} {
				if (err == nil) != strings.Contains(" \t\r\n", tail) || err != nil && !strings.Contains(err.Error(), path) {
					t.Fatalf("with %q at the end, got %v", tail, err)
				}
			}
		}
	}
}
