// The library's example in README.md, on the files in example/.

import ./credits { allocate }
import ./plan { read_people, read_plan }

const example_plan: Str = embed "../example/plan.json"
const example_people: Str = embed "../example/people.csv"

fn left_out(plan_json: Str, people_csv: Str) -> List<Text> {
  credits = allocate(read_plan(plan_json), read_people(people_csv))
  credits.omissions.map(omitted => omitted.person.name)
}

test "the example leaves out one person, or more with less time" {
  expect left_out(example_plan, example_people) == ["Max Cole"]
  expect left_out(example_plan.replace("640", "615"), example_people)
    == ["Pilar Núñez", "Rhys Evans", "Max Cole"]
}
