package main

import (
	"encoding/json"
	"fmt"
	"io"
	"os"
)

// readJSON refuses a file that holds any more than `into` can take.
func readJSON(path string, into any) error {
	file, err := os.Open(path)
	if err != nil {
		return err
	}
	defer file.Close()

	// A misspelled "oneWay" would open a street in both directions, and a misspelled "entries" would
	// leave a route with nothing to collect.
	decoder := json.NewDecoder(file)
	decoder.DisallowUnknownFields()
	if err := decoder.Decode(into); err != nil {
		return fmt.Errorf("%s: %w", path, err)
	}
	if _, err := decoder.Token(); err != io.EOF {
		return fmt.Errorf("%s: only white space may follow the first JSON value", path)
	}
	return nil
}
