import ./cassettes { record }
import ./quiz_file
import ./samples { perfect, questions }

test "each heading counts the cassettes and names the questions" {
  all = record(quiz_file.parse("{perfect}cassette 20\n{questions(1, 5)}"))
  expect all.map(write) == [
    "Cassette 1 of 3, questions 1 to 2\n\n",
    "Cassette 2 of 3, questions 3 to 4\n\n",
    "Cassette 3 of 3, question 5\n\n",
  ]
}
