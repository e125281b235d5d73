package main

import (
	"os"
	"strings"
	"testing"
)

func TestAFeedIsRefusedAsANetwork(t *testing.T) {
	if _, err := loadNetwork("testdata/feed.jsonl"); err == nil {
		t.Error("it was accepted")
	}
}

func TestAnIntersectionWithNoLatitudeIsRefused(t *testing.T) {
	if _, err := loadNetwork(fileWith(t, `{"intersections": [{"id": 1, "longitude": -93.25}], "blocks": []}`)); err == nil {
		t.Error("it was accepted")
	}
}

func TestEveryNumberOfANetworkHasToBeGiven(t *testing.T) {
	const whole = `{"intersections": [{"id": 0, "latitude": 0, "longitude": 0}],
		"blocks": [{"id": 0, "from": 0, "to": 0, "bends": [{"latitude": 0, "longitude": 0}]}]}`
	must(loadNetwork(fileWith(t, whole)))

	for at := range whole {
		if whole[at] != '0' {
			continue
		}
		if _, err := loadNetwork(fileWith(t, whole[:at]+"null"+whole[at+1:])); err == nil {
			t.Errorf("null was accepted after %s", whole[:at])
		}
	}
}

func TestEveryPartOfAPlanHasToBeGiven(t *testing.T) {
	network := must(loadNetwork(sampleNetwork))
	const whole = `{"routes": [{"id": 7, "entries": [{"block": 12, "side": "either", "need": 3}]}]}`
	must(loadBoard(network, fileWith(t, whole)))
	for part, fault := range map[string]string{
		"7": "null", "12": "null", `"either"`: "null", "3": "null", "entries": "entrys", "]}]}": "",
	} {
		if _, err := loadBoard(network, fileWith(t, strings.Replace(whole, part, fault, 1))); err == nil {
			t.Errorf("%q was accepted in place of %s", fault, part)
		}
	}
}

func TestAFileWithASecondValueIsRefused(t *testing.T) {
	program := build(t)
	twoPlans := fileWith(t, `{"routes":[{"id":1}]} {"routes":[{"id":2}]}`)
	twoNetworks := fileWith(t, string(must(os.ReadFile(sampleNetwork)))+"{}")
	for faulty, files := range map[string][]string{
		twoPlans:    {sampleNetwork, twoPlans},
		twoNetworks: {twoNetworks, samplePlan},
	} {
		out, log, code := program.run(sampleFeed(), files...)
		if code != 1 || out != "" || !strings.Contains(log, faulty) {
			t.Errorf("got exit code %d, log %q and\n%s", code, log, out)
		}
	}
}

func TestOnlyWhiteSpaceMayFollowAPlanOrANetwork(t *testing.T) {
	network := must(loadNetwork(sampleNetwork))
	tails := []string{"{}", "[]", "null", `""`, `{"routes":`}
	for b := range 256 {
		tails = append(tails, string([]byte{byte(b)}))
	}
	for _, tail := range tails {
		for _, space := range []string{"", strings.Repeat("\r\n", 5000)} {
			path := fileWith(t, "{}"+space+tail)
			_, planErr := loadBoard(network, path)
			_, networkErr := loadNetwork(path)
			for _, err := range []error{planErr, networkErr} {
				if (err == nil) != strings.Contains(" \t\r\n", tail) || err != nil && !strings.Contains(err.Error(), path) {
					t.Fatalf("with %q at the end, got %v", tail, err)
				}
			}
		}
	}
}
