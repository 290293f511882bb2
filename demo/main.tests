import system { FakeEnv, FakeLog, FakeStdout }

fn run_demo(arguments: List<Text>) -> Text {
  var stdout = FakeStdout.new()
  var env = FakeEnv.new()
  env.arguments = arguments
  code = with Env = env, Console = edit stdout, Log = FakeLog.new() { main() }
  expect code == 0
  stdout.out.utf8_lossy()
}

test "the whole shop has nine edges, and two customers named Ann" {
  dot = run_demo([])
  expect dot.count(" -> ") == 9 and dot.count("[label=Ann]") == 2
}

test "folding the heap leaves one edge outside it, and eight inside" {
  dot = run_demo(["heap"])
  expect dot.count(" -> ") == 1 and dot.contains(`heap\n8 nodes, 8 edges`)
}
