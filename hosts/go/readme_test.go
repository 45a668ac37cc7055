package canalboats

import (
	"fmt"
	"os"
	"os/exec"
	"path/filepath"
	"strings"
	"testing"
)

func check(t *testing.T, err error) {
	t.Helper()
	if err != nil {
		t.Fatal(err)
	}
}

func readme(t *testing.T) string {
	t.Helper()
	page, err := os.ReadFile("../../README.md")
	check(t, err)
	return string(page)
}

// goRun runs the program in a folder, and returns what it printed.
func goRun(t *testing.T, folder string) string {
	t.Helper()
	command := exec.Command("go", "run", ".")
	command.Dir, command.Stderr = folder, os.Stderr
	output, err := command.Output()
	check(t, err)
	return string(output)
}

// expectShown checks that README.md has these lines as an indented block.
func expectShown(t *testing.T, lines string) {
	t.Helper()
	block := "\n\n    " + strings.ReplaceAll(lines, "\n", "\n    ") + "\n\n"
	if !strings.Contains(readme(t), block) {
		t.Errorf("README.md doesn't show:\n%s", lines)
	}
}

func TestTheReadmeShowsWhatItsExamplePrints(t *testing.T) {
	_, rest, _ := strings.Cut(readme(t), "```go\n")
	program, _, _ := strings.Cut(rest, "```")
	library, err := os.Getwd()
	check(t, err)
	module := fmt.Sprintf("module example\ngo 1.24\nrequire canalboats v0.0.0\nreplace canalboats => %q\n", library)

	folder := t.TempDir()
	check(t, os.WriteFile(filepath.Join(folder, "go.mod"), []byte(module), 0o644))
	check(t, os.WriteFile(filepath.Join(folder, "main.go"), []byte(program), 0o644))

	const want = "mean wait 223 s, peak load 18\nmean wait 93 s, peak load 17"
	expect(t, goRun(t, folder), want+"\n")
	expectShown(t, want)
}

const rulesTable = `rule           bunching   wait    95%  journey  left behind  holds  turns
leave alone        1.17   5:11  15:20    23:36          216      0      0
keep headway       0.11   1:59   4:21    21:36            0    956      0
split the gap      0.32   2:25   5:42    21:05           69    434      0
turn early         0.74   3:37   9:44    21:53          161      0      7`

const floodTable = `in a flood       wait     95%  journey  water turns  put ashore  walked
no shuttle      42:40  123:23    71:13            0           0       0
shuttle         24:24  102:09    44:41           27         912       0
shuttle, walk    8:48   35:11    26:28           27         911    1273`

func TestTheReadmeShowsWhatTheDemoPrints(t *testing.T) {
	tables := strings.Split(strings.TrimSpace(goRun(t, "cmd/morning")), "\n\n")
	expect(t, tables[0], rulesTable)
	expect(t, tables[len(tables)-1], floodTable)
	expectShown(t, rulesTable)
	expectShown(t, floodTable)
}
