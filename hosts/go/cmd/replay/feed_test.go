package main

import (
	"fmt"
	"io"
	"slices"
	"strings"
	"testing"
)

func TestRefusedMessagesAreLogged(t *testing.T) {
	out, log := replayed(t, `
		{"truck": "A", "at": "2027-01-08T07:00:00Z", "position": {"latitude": 0, "longitude": 0}}
		{"truck": "A", "at": "2027-01-08T07:00:05Z"}
		{"truck": "B", "lift": 1}
		{"truck": "A", "at": "2027-01-08T07:00:09Z", "lift": 1}`)
	want := `message 1: streetmatch: the report is near no street
message 2: it needs either a position or a lift
message 3: streetmatch: the time is unset, or too far from 1970
`
	if out != "A 07:00:09 lift 1 is unplaced\n" || log != want {
		t.Errorf("got output %q and\n%s", out, log)
	}
}

func TestMessagesWithNoTruckAreNotTakenForOneTruck(t *testing.T) {
	lines := sampleLines()
	out, log := replayed(t, strings.ReplaceAll(strings.Join(lines, ""), `"truck"`, `"vehicle"`))
	if out != "" || strings.Count(log, "it needs a truck\n") != len(lines) {
		t.Errorf("got log %q and\n%s", log, out)
	}
}

func TestAMalformedMessageDoesNotEndTheShifts(t *testing.T) {
	sample := sampleFeed()
	want, _ := replayed(t, sample, samplePlan)
	for message, wantLog := range map[string]string{
		`{"at": "2046-01-08T07:00:00Z", "lift": 9}`:     "message 26: it needs a truck\n",
		`{"truck": "T2", "at": "2027-01-08T08:00:00Z"}`: "message 26: it needs either a position or a lift\n",
	} {
		out, log := replayed(t, sample+message, samplePlan)
		if out != want || log != wantLog || !strings.Contains(out, "block 23 either: collected") {
			t.Errorf("with %s, got log %q and\n%s", message, log, out)
		}
	}
}

// Each is tried at every place in the feed. Two trucks leave block 12 at once, and the tie goes to the
// one that the feed named first, so a malformed message mustn't count as naming one either.
func TestNoMalformedMessageChangesAnythingButTheLog(t *testing.T) {
	lines := sampleLines()
	for _, line := range sampleLines() {
		if strings.Contains(line, "T1") {
			lines = append(lines, strings.Replace(line, "T1", "T3", 1))
		}
	}
	want, _ := replayed(t, strings.Join(lines, ""), samplePlan)

	const position, lift = `, "position": {"latitude": 44.95, "longitude": -93.25}`, `, "lift": 1`
	for _, message := range []string{
		`"truck": ""` + position, `"truck": null` + lift, `"truck": "T3"`, `"truck": "T1"` + position + lift,
	} {
		for _, at := range []string{`null`, `"2027-01-08T07:00:12Z"`, `"2046-01-08T07:00:00Z"`} {
			for i := range len(lines) + 1 {
				feed := slices.Insert(slices.Clone(lines), i, `{"at": `+at+`, `+message+"}\n")
				out, log := replayed(t, strings.Join(feed, ""), samplePlan)
				if out != want || !strings.HasPrefix(log, fmt.Sprintf("message %d: it needs", i+1)) || strings.Count(log, "\n") != 1 {
					t.Fatalf("with %s, got log %q and\n%s", feed[i], log, out)
				}
			}
		}
	}
}

func TestAFeedThatIsCutShortIsAnError(t *testing.T) {
	if replay([]string{sampleNetwork}, strings.NewReader(`{"truck": `), io.Discard, io.Discard) == nil {
		t.Error("it was accepted")
	}
}

func TestAnUnreadableMessageEndsTheReplay(t *testing.T) {
	feed := slices.Insert(sampleLines(), 16, `{"truck": "T1", "at": ""}`+"\n")
	out, log, code := build(t).run(strings.Join(feed, ""), sampleNetwork, samplePlan)
	if code != 1 || out != "T1 07:00:45 block 12 forward: served, lifts 2\n" || !strings.HasPrefix(log, "message 17:") {
		t.Errorf("got exit code %d, log %q and\n%s", code, log, out)
	}
}
