// These tests run the real main on a simulated machine, as do those in end_to_end/, which share
// these helpers. Here are the ones about files, options, exit codes and names.
import server/scenarios { CommandResult, run_command, start_command }

with scenarios

pub const picnic: [u8] = embed "../examples/picnic.json"

pub fn with_tool(scene: fn()) {
  scenarios.run(main, autostart: false, () => {
    scenarios.write_file("picnic.json", picnic)
    scene()
  })
}

fn run_tool(arguments: Str, input: Str) -> CommandResult {
  var outcome = CommandResult {}
  with_tool(() => { outcome = run_command(arguments, input: input) })
  outcome
}

pub fn expect_report(input: Str, report: Str) {
  expect run_tool("", input) == CommandResult { stdout: report }
}

pub fn expect_json(input: Str, line: Str) {
  expect run_tool("--json", input) == CommandResult { stdout: "{line}\n" }
}

pub fn expect_mistake(input: Str, message: Str) {
  expect run_tool("", input) == CommandResult { exit_code: 1, stderr: "safecrop: {message}\n" }
}

// The banner can't keep Ann without showing the bin, and the card can't hold her at all.
const crowded = `
  {"width": 30, "height": 10,
   "marks": [
     {"name": "Ann", "kind": "required", "x": 0, "y": 0, "width": 8, "height": 5},
     {"name": "bin", "kind": "blemish", "x": 1, "y": 1, "width": 1, "height": 1, "weight": 2}],
   "shapes": [
     {"name": "banner", "ratio": "3:1", "caption_percent": 0},
     {"name": "card", "ratio": "2:3", "caption_edge": "top"}]}
  `

test "the picnic is cropped to the three usual shapes" {
  expected = """
    square: 3000x3000 at (650, 0), score 5
      caption: 3000x450 at (650, 2550)
      kept: Ann, Bob, dog
      left out: kite

    banner: 3999x1333 at (0, 808), score 5
      caption: 3999x200 at (0, 1941)
      kept: Ann, Bob, dog
      left out: kite

    card: 2150x3225 at (900, 0), score 0
      padding: left 0, top 0, right 0, bottom 225
      forced by: Ann, Bob
      caption: 2150x484 at (900, 2741)
      kept: Ann, Bob
      left out: dog, kite

    """
  with_tool(() => {
    expect run_command("picnic.json") == CommandResult { stdout: expected }
    expect run_command(each("", "-"), input: picnic) == CommandResult { stdout: expected }
  })
}

test "an upload is read from its file, and each shape keeps its subjects" {
  input = `
    {"width": 1200, "height": 900,
     "marks": [
       {"name": "Ann", "kind": "required", "x": 450, "y": 250, "width": 160, "height": 240},
       {"name": "dog", "kind": "optional", "x": 700, "y": 380, "width": 150, "height": 110,
        "weight": 3},
       {"name": "bin", "kind": "blemish", "x": 1080, "y": 600, "width": 120, "height": 300,
        "weight": 2}]}
    `
  expected = """
    square: 900x900 at (80, 0), score 3
      caption: 900x135 at (80, 765)
      kept: Ann, dog

    banner: 1200x400 at (0, 200), score 3
      caption: 1200x60 at (0, 540)
      kept: Ann, dog

    card: 600x900 at (250, 0), score 3
      caption: 600x135 at (250, 765)
      kept: Ann, dog

    """
  with_tool(() => {
    scenarios.write_file("upload.json", input)
    expect run_command("upload.json") == CommandResult { stdout: expected }
  })
}

test "--json prints one line for a program to read" {
  expected = `{"crops":[{"shape":"banner","crop":{"x":0,"y":0,"width":30,"height":10},`
    + `"score":-2,"kept":["Ann"],"left_out":[],"blemishes":["bin"]},`
    + `{"shape":"card","crop":{"x":0,"y":-2,"width":8,"height":12},`
    + `"caption":{"x":0,"y":-2,"width":8,"height":2},`
    + `"score":-2,"kept":["Ann"],"left_out":[],"blemishes":["bin"],`
    + `"padding":{"left":0,"top":2,"right":0,"bottom":0,"forced_by":["Ann"]}}]}`
  expect_json(crowded, expected)
}

test "--json gives names back exactly" {
  input = `
    {"width": 1200, "height": 900,
     "marks": [
       {"name": "Ann, Bob", "kind": "required", "x": 100, "y": 300, "width": 200, "height": 200,
        "weight": 0},
       {"name": "Zo\u00eb\t\"Z\"", "kind": "optional", "x": 900, "y": 350, "width": 100,
        "height": 100, "weight": 0}],
     "shapes": [{"name": "wide", "ratio": "32:18", "caption_percent": 0}]}
    `
  expected = `{"crops":[{"shape":"wide","crop":{"x":0,"y":112,"width":1200,"height":675},`
    + `"score":0,"kept":["Ann, Bob","Zoë\t\"Z\""],"left_out":[],"blemishes":[]}]}`
  expect run_tool("--json -", input) == CommandResult { stdout: "{expected}\n" }
}

test "a name can't control the terminal" {
  input = crowded.replace("bin", `b\u001b[2J\n`).replace("card", `c\u001b`)
  stdout = run_tool("", input).stdout
  expect stdout.contains("  blemishes: b\u{fffd}[2J\u{fffd}\n")
  expect stdout.contains("\nc\u{fffd}: 8x12")
}

test "a tight subject's name can't control the terminal" {
  input = crowded.replace("Ann", `A\u001b`).replace(`"top"`, `"top", "margin_percent": 50`)
  expect run_tool("", input).stdout.contains("  margin: 0%\n  tight: A\u{fffd}\n")
}

test "the name of a subject who forces padding can't control the terminal" {
  input = `
    {"width": 600, "height": 400,
     "marks": [
       {"name": "bus\u001b[2J", "kind": "required", "x": 20, "y": 40, "width": 450, "height": 80},
       {"name": "kite", "kind": "optional", "x": 300, "y": 5, "width": 20, "height": 20},
       {"name": "tram", "kind": "required", "x": 20, "y": 200, "width": 450, "height": 80}],
     "shapes": [{"name": "square", "ratio": "1:1", "caption_percent": 0}]}
    `
  expected = """
    square: 450x450 at (20, -50), score 1
      padding: left 0, top 50, right 0, bottom 0
      forced by: bus\u{fffd}[2J, tram
      kept: bus\u{fffd}[2J, kite, tram

    """
  expect_report(input, expected)
}

test "the name of a subject who worsens the padding can't control the terminal" {
  input = `
    {"width": 30, "height": 10,
     "marks": [
       {"name": "Ann", "kind": "required", "x": 0, "y": 0, "width": 11, "height": 5},
       {"name": "bus\u001b", "kind": "optional", "x": 0, "y": 0, "width": 30, "height": 5}]}
    `
  expect run_tool("", input).stdout.contains("  worsened by: bus\u{fffd}\n")
}

test "a mark that's a pixel outside the image is a mistake in the input" {
  input = `
    {"width": 1200, "height": 900,
     "marks": [
       {"name": "Ann", "kind": "required", "x": 1100, "y": 800, "width": 100, "height": 100},
       {"name": "dog", "kind": "optional", "x": 1101, "y": 0, "width": 100, "height": 100}]}
    `
  expect_mistake(input, "marks[1]: reaches outside the image")
}

test "a file that's missing is named" {
  stderr = "safecrop: \"missing.json\": no such file or folder\n"
  expect run_tool("missing.json", "") == CommandResult { exit_code: 2, stderr }
}

test "each kind of mistake has its exit code" {
  expect_mistake(`{"width": 1}`, "height: is needed")
  expect_mistake("", "must be JSON, but is empty")
  with_tool(() => {
    expect run_command("x")
      == CommandResult { exit_code: 2, stderr: "safecrop: \"x\": no such file or folder\n" }
    expect run_command("--wrong").exit_code == 2

    process = start_command("picnic.json")
    process.close_output()
    expect process.wait_for_exit(1m) == 3
  })
}
