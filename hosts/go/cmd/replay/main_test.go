package main

import (
	"errors"
	"io"
	"strings"
	"testing"
)

// T1 serves block 12, loses its signal for a minute, and serves block 23. T2 is silent for too long
// to fill in its route.
func TestTheSampleFeed(t *testing.T) {
	want := `T1 07:00:45 block 12 forward: served, lifts 2
T1 07:01:05 block 25 forward: driven, lifts 0
T1 07:01:50 block 56 forward: in_gap, lifts 0
T1 07:01:40 lift 3 is unplaced
T1 07:02:25 block 36 backward: in_gap, lifts 0
T2 07:00:30 block 14 forward: driven, lifts 0
T2 07:00:35 block 45 forward: in_gap, lifts 0 (partial)
T2 07:00:35 break: signal_gap
T1 07:03:10 block 23 backward: served, lifts 1
T2 07:03:35 block 23 forward: in_gap, lifts 0 (partial)
`
	if out, log := replayed(t, sampleFeed()); out != want || log != "" {
		t.Errorf("got log %q and\n%s", log, out)
	}
}

func TestTheWrongNumberOfFilesGivesTheUsage(t *testing.T) {
	program := build(t)
	for _, files := range [][]string{{}, {sampleNetwork, samplePlan, "testdata/feed.jsonl"}} {
		out, log, code := program.run("", files...)
		if code != 2 || out != "" || log != "usage: replay NETWORK.json [PLAN.json] < FEED.jsonl\n" {
			t.Errorf("with %q, got exit code %d, log %q and\n%s", files, code, log, out)
		}
	}
}

// A fullDisk has room for this many more lines.
type fullDisk struct{ room int }

var errFull = errors.New("the disk is full")

func (d *fullDisk) Write(line []byte) (int, error) {
	if d.room == 0 {
		return 0, errFull
	}
	d.room--
	return len(line), nil
}

func TestOutputThatCannotBeWrittenIsAnError(t *testing.T) {
	feed := sampleFeed()
	out, _ := replayed(t, feed)
	for room := range strings.Count(out, "\n") {
		if err := replay([]string{sampleNetwork}, strings.NewReader(feed), &fullDisk{room}, io.Discard); !errors.Is(err, errFull) {
			t.Errorf("with room for %d lines, got %v", room, err)
		}
	}
}

func TestABoardThatCannotBeWrittenIsAnError(t *testing.T) {
	if err := replay([]string{sampleNetwork, samplePlan}, strings.NewReader(""), &fullDisk{}, io.Discard); !errors.Is(err, errFull) {
		t.Errorf("got %v", err)
	}
}
