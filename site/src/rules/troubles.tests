import ./fixtures { february, train }
import ./forecast { forecast }
import ./problems { problems }

test "each day past a limit is a trouble, though only the first is a problem" {
  outlook = forecast(february([train("T1", "OUT FAR FAR FAR FAR IN")]))
  expect troubles(outlook) == [:overrun(0, 3), :overrun(0, 4), :overrun(0, 5)]
  expect problems(outlook).filter_map(problem => trouble_in(problem)) == [:overrun(0, 3)]
}
