// These tests run the real main on a simulated machine, as do those in end_to_end/, which share
// these helpers. Here are the ones about files, options, exit codes and names.
import server/scenarios { CommandResult, run_command, start_command }

with scenarios

pub const picnic: [u8] = embed "../examples/picnic.json"

pub fn with_tool(scene: fn()) {
  scenarios.run(main, autostart: false, () => {
    scenarios.write_file("picnic.json", picnic)
    scene()
  })
}

fn run_tool(arguments: Str, input: Str) -> CommandResult {
  var outcome = CommandResult {}
  with_tool(() => { outcome = run_command(arguments, input: input) })
  outcome
}

pub fn expect_report(input: Str, report: Str) {
  expect run_tool("", input) == CommandResult { stdout: report }
}

pub fn expect_json(input: Str, line: Str) {
  expect run_tool("--json", input) == CommandResult { stdout: "{line}\n" }
}

pub fn expect_mistake(input: Str, message: Str) {
  expect run_tool("", input) == CommandResult { exit_code: 1, stderr: "safecrop: {message}\n" }
}

// The banner can't keep Ann without showing the bin, and the card can't hold her at all.
const crowded = `
  {"width": 30, "height": 10,
   "marks": [
     {"name": "Ann", "kind": "required", "x": 0, "y": 0, "width": 8, "height": 5},
     {"name": "bin", "kind": "blemish", "x": 1, "y": 1, "width": 1, "height": 1, "weight": 2}],
   "shapes": [
     {"name": "banner", "ratio": "3:1", "caption_percent": 0},
     {"name": "card", "ratio": "2:3", "caption_edge": "top"}]}
  `

test "the picnic is cropped to the three usual shapes" {
  expected = """
    square: 3000x3000 at (650, 0), score 5
      caption: 3000x450 at (650, 2550)
      kept: Ann, Bob, dog
      left out: kite

    banner: 3999x1333 at (0, 808), score 5
      caption: 3999x200 at (0, 1941)
      kept: Ann, Bob, dog
      left out: kite

    card: 2150x3225 at (900, 0), score 0
      padding: left 0, top 0, right 0, bottom 225
      forced by: Ann, Bob
      caption: 2150x484 at (900, 2741)
      kept: Ann, Bob
      left out: dog, kite

    """
  with_tool(() => {
    expect run_command("picnic.json") == CommandResult { stdout: expected }
    expect run_command(each("", "-"), input: picnic) == CommandResult { stdout: expected }
  })
}

test "--json prints one line for a program to read" {
  expected = `{"crops":[{"shape":"banner","crop":{"x":0,"y":0,"width":30,"height":10},`
    + `"score":-2,"kept":["Ann"],"left_out":[],"blemishes":["bin"]},`
    + `{"shape":"card","crop":{"x":0,"y":-2,"width":8,"height":12},`
    + `"caption":{"x":0,"y":-2,"width":8,"height":2},`
    + `"score":-2,"kept":["Ann"],"left_out":[],"blemishes":["bin"],`
    + `"padding":{"left":0,"top":2,"right":0,"bottom":0,"forced_by":["Ann"]}}]}`
  expect_json(crowded, expected)
}

test "a name can't control the terminal" {
  input = crowded.replace("bin", `b\u001b[2J\n`).replace("card", `c\u001b`)
  stdout = run_tool("", input).stdout
  expect stdout.contains("  blemishes: b\u{fffd}[2J\u{fffd}\n")
  expect stdout.contains("\nc\u{fffd}: 8x12")
}

test "a tight subject's name can't control the terminal" {
  input = crowded.replace("Ann", `A\u001b`).replace(`"top"`, `"top", "margin_percent": 50`)
  expect run_tool("", input).stdout.contains("  margin: 0%\n  tight: A\u{fffd}\n")
}

test "the name of a subject who worsens the padding can't control the terminal" {
  input = `
    {"width": 30, "height": 10,
     "marks": [
       {"name": "Ann", "kind": "required", "x": 0, "y": 0, "width": 11, "height": 5},
       {"name": "bus\u001b", "kind": "optional", "x": 0, "y": 0, "width": 30, "height": 5}]}
    `
  expect run_tool("", input).stdout.contains("  worsened by: bus\u{fffd}\n")
}

test "each kind of mistake has its exit code" {
  expect_mistake(`{"width": 1}`, "height: is needed")
  expect_mistake("", "must be JSON, but is empty")
  with_tool(() => {
    expect run_command("x")
      == CommandResult { exit_code: 2, stderr: "safecrop: \"x\": no such file or folder\n" }
    expect run_command("--wrong").exit_code == 2

    process = start_command("picnic.json")
    process.close_output()
    expect process.wait_for_exit(1m) == 3
  })
}
