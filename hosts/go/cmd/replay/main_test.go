package main

import (
	"errors"
	"io"
	"os"
	"os/exec"
	"path/filepath"
	"slices"
	"strings"
	"testing"
)

const sampleNetwork, samplePlan = "testdata/network.json", "testdata/plan.json"

// replayed runs a feed on the sample network, and on the plan if there is one. It has to succeed.
func replayed(t *testing.T, feed string, plan ...string) (out, log string) {
	t.Helper()
	var outText, logText strings.Builder
	if err := replay(append([]string{sampleNetwork}, plan...), strings.NewReader(feed), &outText, &logText); err != nil {
		t.Fatal(err)
	}
	return outText.String(), logText.String()
}

// T1 serves block 12, loses its signal for a minute, and serves block 23. T2 is silent for too long
// to fill in its route.
func TestTheSampleFeed(t *testing.T) {
	feed, err := os.ReadFile("testdata/feed.jsonl")
	if err != nil {
		t.Fatal(err)
	}

	want := `T1 07:00:45 block 12 forward: served, lifts 2
T1 07:01:05 block 25 forward: driven, lifts 0
T1 07:01:50 block 56 forward: in_gap, lifts 0
T1 07:01:40 lift 3 is unplaced
T1 07:02:25 block 36 backward: in_gap, lifts 0
T2 07:00:30 block 14 forward: driven, lifts 0
T2 07:00:35 block 45 forward: in_gap, lifts 0 (partial)
T2 07:00:35 break: signal_gap
T1 07:03:10 block 23 backward: served, lifts 1
T2 07:03:35 block 23 forward: in_gap, lifts 0 (partial)
`
	if out, log := replayed(t, string(feed)); out != want || log != "" {
		t.Errorf("got log %q and\n%s", log, out)
	}
}

func TestRefusedMessagesAreLogged(t *testing.T) {
	out, log := replayed(t, `
		{"truck": "A", "at": "2027-01-08T07:00:00Z", "position": {"latitude": 0, "longitude": 0}}
		{"truck": "A", "at": "2027-01-08T07:00:05Z"}
		{"truck": "B", "lift": 1}
		{"truck": "A", "at": "2027-01-08T07:00:09Z", "lift": 1}`)
	want := `message 1: streetmatch: the report is near no street
message 2: it needs either a position or a lift
message 3: streetmatch: the time is unset, or too far from 1970
`
	if out != "A 07:00:09 lift 1 is unplaced\n" || log != want {
		t.Errorf("got output %q and\n%s", out, log)
	}
}

func TestUnreadableInputIsAnError(t *testing.T) {
	if err := replay([]string{sampleNetwork}, strings.NewReader(`{"truck": `), io.Discard, io.Discard); err == nil {
		t.Error("a feed that was cut short was accepted")
	}
	if _, err := loadNetwork("testdata/feed.jsonl"); err == nil {
		t.Error("a feed was accepted as a network")
	}
}

func sampleLines(t *testing.T) []string {
	t.Helper()
	feed, err := os.ReadFile("testdata/feed.jsonl")
	if err != nil {
		t.Fatal(err)
	}
	return slices.Collect(strings.Lines(string(feed)))
}

// anHourLater is a report from this truck, long after the sample feed.
func anHourLater(truck string) string {
	return `{"truck": "` + truck + `", "at": "2027-01-08T08:00:00Z", "position": {"latitude": 44.95, "longitude": -93.247}}`
}

func TestTheBlockWhereARadioDiedIsNotServed(t *testing.T) {
	out, _ := replayed(t, strings.Join(sampleLines(t)[:6], "")+anHourLater("T2"))
	if !strings.Contains(out, "T1 07:00:20 block 12 forward: in_gap, lifts 1 (partial)\n") {
		t.Errorf("got\n%s", out)
	}
}

func TestARadioThatStaysDeadServesTheSameAsOneThatComesBack(t *testing.T) {
	served := func(feed string) []string {
		out, _ := replayed(t, feed)
		return slices.DeleteFunc(slices.Sorted(strings.Lines(out)), func(line string) bool {
			return !strings.Contains(line, "served")
		})
	}

	lines := sampleLines(t)
	for cut := range len(lines) + 1 {
		feed := strings.Join(lines[:cut], "")
		if dead, back := served(feed+anHourLater("T3")), served(feed+anHourLater("T1")); !slices.Equal(dead, back) {
			t.Errorf("after message %d, a dead radio serves %q, and one that comes back %q", cut, dead, back)
		}
	}
}

// A fullDisk has room for this many more lines.
type fullDisk struct{ room int }

var errFull = errors.New("the disk is full")

func (d *fullDisk) Write(line []byte) (int, error) {
	if d.room == 0 {
		return 0, errFull
	}
	d.room--
	return len(line), nil
}

func TestOutputThatCannotBeWrittenIsAnError(t *testing.T) {
	feed := strings.Join(sampleLines(t), "")
	out, _ := replayed(t, feed)
	for room := range strings.Count(out, "\n") {
		if err := replay([]string{sampleNetwork}, strings.NewReader(feed), &fullDisk{room}, io.Discard); !errors.Is(err, errFull) {
			t.Errorf("with room for %d lines, got %v", room, err)
		}
	}
}

func TestMessagesWithNoTruckAreNotTakenForOneTruck(t *testing.T) {
	lines := sampleLines(t)
	out, log := replayed(t, strings.ReplaceAll(strings.Join(lines, ""), `"truck"`, `"vehicle"`))
	if out != "" || strings.Count(log, "it needs a truck\n") != len(lines) {
		t.Errorf("got log %q and\n%s", log, out)
	}
}

func loadText(t *testing.T, network string) error {
	t.Helper()
	path := filepath.Join(t.TempDir(), "network.json")
	if err := os.WriteFile(path, []byte(network), 0o600); err != nil {
		t.Fatal(err)
	}
	_, err := loadNetwork(path)
	return err
}

func TestAnIntersectionWithNoLatitudeIsRefused(t *testing.T) {
	if loadText(t, `{"intersections": [{"id": 1, "longitude": -93.25}], "blocks": []}`) == nil {
		t.Error("it was accepted")
	}
}

func TestEveryNumberOfANetworkHasToBeGiven(t *testing.T) {
	const whole = `{"intersections": [{"id": 0, "latitude": 0, "longitude": 0}],
		"blocks": [{"id": 0, "from": 0, "to": 0, "bends": [{"latitude": 0, "longitude": 0}]}]}`
	if err := loadText(t, whole); err != nil {
		t.Fatal(err)
	}

	for at := range whole {
		if whole[at] == '0' && loadText(t, whole[:at]+"null"+whole[at+1:]) == nil {
			t.Errorf("null was accepted after %s", whole[:at])
		}
	}
}

// A program is the path of a build of this command.
type program string

func build(t *testing.T) program {
	t.Helper()
	path := filepath.Join(t.TempDir(), "replay")
	if out, err := exec.Command("go", "build", "-buildvcs=false", "-o", path, ".").CombinedOutput(); err != nil {
		t.Fatalf("%v\n%s", err, out)
	}
	return program(path)
}

func (p program) run(feed string, files ...string) (out, log string, code int) {
	var outText, logText strings.Builder
	command := exec.Command(string(p), files...)
	command.Stdin, command.Stdout, command.Stderr = strings.NewReader(feed), &outText, &logText
	_ = command.Run() // The exit code tells of any failure.
	return outText.String(), logText.String(), command.ProcessState.ExitCode()
}

func TestAnUnreadableMessageEndsTheReplay(t *testing.T) {
	feed := slices.Insert(sampleLines(t), 16, `{"truck": "T1", "at": ""}`+"\n")
	out, log, code := build(t).run(strings.Join(feed, ""), sampleNetwork, samplePlan)
	if code != 1 || out != "T1 07:00:45 block 12 forward: served, lifts 2\n" || !strings.HasPrefix(log, "message 17:") {
		t.Errorf("got exit code %d, log %q and\n%s", code, log, out)
	}
}

func TestTheWrongNumberOfFilesGivesTheUsage(t *testing.T) {
	program := build(t)
	for _, files := range [][]string{{}, {sampleNetwork, samplePlan, "testdata/feed.jsonl"}} {
		out, log, code := program.run("", files...)
		if code != 2 || out != "" || log != "usage: replay NETWORK.json [PLAN.json] < FEED.jsonl\n" {
			t.Errorf("with %q, got exit code %d, log %q and\n%s", files, code, log, out)
		}
	}
}
