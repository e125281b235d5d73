// Replay stands in for the sanitation office's service. It reads a fleet's radio feed from standard
// input, and prints each truck's blocks as they're settled. Given a plan, it prints the day's board
// once every shift has ended.
//
//	replay NETWORK.json [PLAN.json] < FEED.jsonl
package main

import (
	"fmt"
	"io"
	"os"
)

func main() {
	if len(os.Args) != 2 && len(os.Args) != 3 {
		fmt.Fprintln(os.Stderr, "usage: replay NETWORK.json [PLAN.json] < FEED.jsonl")
		os.Exit(2)
	}
	if err := replay(os.Args[1:], os.Stdin, os.Stdout, os.Stderr); err != nil {
		fmt.Fprintln(os.Stderr, err)
		os.Exit(1)
	}
}

// replay takes the path of a network, and may take that of a plan after it.
func replay(files []string, feed io.Reader, out, log io.Writer) error {
	network, err := loadNetwork(files[0])
	if err != nil {
		return err
	}
	if len(files) == 1 {
		return follow(feed, newFleet(network, printTo(out)), log)
	}

	board, err := loadBoard(network, files[1])
	if err != nil {
		return err
	}
	fleet := newFleet(network, printTo(out), recordOn(board))
	if err := follow(feed, fleet, log); err != nil {
		return err
	}
	return showBoard(out, board, fleet.names)
}
