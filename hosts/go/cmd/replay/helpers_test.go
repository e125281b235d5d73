package main

import (
	"os"
	"os/exec"
	"path/filepath"
	"slices"
	"strings"
	"testing"
)

const sampleNetwork, samplePlan = "testdata/network.json", "testdata/plan.json"

func must[T any](value T, err error) T {
	if err != nil {
		panic(err)
	}
	return value
}

func sampleFeed() string { return string(must(os.ReadFile("testdata/feed.jsonl"))) }

func sampleLines() []string { return slices.Collect(strings.Lines(sampleFeed())) }

// fileWith returns the path of a new file that holds this text.
func fileWith(t *testing.T, text string) string {
	t.Helper()
	path := filepath.Join(t.TempDir(), "given.json")
	if err := os.WriteFile(path, []byte(text), 0o600); err != nil {
		t.Fatal(err)
	}
	return path
}

// replayed runs a feed on the sample network, and on the plan if there is one. It has to succeed.
func replayed(t *testing.T, feed string, plan ...string) (out, log string) {
	t.Helper()
	var outText, logText strings.Builder
	if err := replay(append([]string{sampleNetwork}, plan...), strings.NewReader(feed), &outText, &logText); err != nil {
		t.Fatal(err)
	}
	return outText.String(), logText.String()
}

// A program is the path of a build of this command.
type program string

func build(t *testing.T) program {
	t.Helper()
	path := filepath.Join(t.TempDir(), "replay")
	if out, err := exec.Command("go", "build", "-buildvcs=false", "-o", path, ".").CombinedOutput(); err != nil {
		t.Fatalf("%v\n%s", err, out)
	}
	return program(path)
}

func (p program) run(feed string, files ...string) (out, log string, code int) {
	var outText, logText strings.Builder
	command := exec.Command(string(p), files...)
	command.Stdin, command.Stdout, command.Stderr = strings.NewReader(feed), &outText, &logText
	_ = command.Run() // The exit code tells of any failure.
	return outText.String(), logText.String(), command.ProcessState.ExitCode()
}
