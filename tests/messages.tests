import petri { AnalysisError, BuildError, CeilingError, FireError, PoolError, QueryError }

type Stage = queue | done

test "a failure's message names the user's own place, or the budget" {
  expect "{FireError<Stage>.not_enough_tokens(:queue)}".contains("queue")
  expect "{FireError<Stage>.full(:queue)}".contains("queue")
  expect "{FireError<Stage>.overflow(:done)}".contains("done")
  expect "{BuildError<Text>.overflow("salt")}".contains("salt")
  expect "{QueryError<Int>.unknown_place(7)}" == "the net doesn't have the place 7"
  expect "{AnalysisError<Text>.out_of_budget(500)}"
    == "the analysis needs more work than its budget of 500"
}

test "so do the messages about pools and ceilings" {
  expect "{PoolError<Stage>.overflow(:done)}".contains("done")
  expect "{PoolError<Stage>.out_of_budget(500)}".contains("500")
  expect "{CeilingError<Stage>.overflow(:done)}".contains("done")
  expect "{CeilingError<Stage>.unknown_place(:queue)}".contains("queue")
  expect "{CeilingError<Stage>.out_of_budget(500)}".contains("500")
}
