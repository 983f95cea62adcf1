import ./helpers { diary_after, each_multiple }
import ./row { row_of }

test "rule 90 prints Sierpinski's triangle, and a fast starts it again" {
  diary = diary_after(each_multiple(:fast, 4), 5)
  shell = Shell(row_of([36]), Rule.numbered(90), diary)
  expect shell.rows == [
    row_of([36]),
    row_of([35, 37]),
    row_of([34, 38]),
    row_of([33, 35, 37, 39]),
    row_of([32]),
    row_of([31, 33]),
  ]
}

test "a hatchling has only its first row" {
  expect Shell(row_of([1]), Rule.numbered(30), Diary()).rows == [row_of([1])]
}
