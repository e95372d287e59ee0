import system { FakeStdout }

test "the demo prints its table before and after the new hire" {
  var stdout = FakeStdout.new()
  with Console = edit stdout { main() }
  expect stdout.out.utf8_lossy() == """
    0  Di   Design  2019-11-30
    1  Bo   Design              hired
    2  Cy   Sales   2024-06-15  department
    3  Ann  Sales   2021-03-01  hired
    4  Ed   Sales   2021-03-01  (tied)
    Rows 3 to 4 are tied.

    Flo goes in row 0.
    0  Flo  Design  2026-09-01
    1  Di   Design  2019-11-30  hired
    2  Bo   Design              hired
    3  Cy   Sales   2024-06-15  department
    4  Ann  Sales   2021-03-01  hired
    5  Ed   Sales   2021-03-01  (tied)

    """
}
