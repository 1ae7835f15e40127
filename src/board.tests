import ./samples { plan_of, task }

test "a task keeps its people and blocks its successors until it finishes" {
  project = plan_of([task(1, people: 2), task(1, people: 2), task(0, [0])], 3)
  work: List<Size> = [100, 100, 0]
  var board = Board.new(project, work)
  expect board.short_crew(1) is none

  expect board.start(0) == 300
  var checked: Size = 0
  expect board.free == [1] and board.short_crew(1) == 0 and not board.is_unblocked(2, edit checked)

  board.advance_to(300)
  board.finish(0)
  expect board.free == [3] and board.is_unblocked(2, edit checked)

  board.pass_milestone(2)
  expect board.progress
    == [:done(Span { start: 200, finish: 300 }), :waiting, :done(Span { start: 300, finish: 300 })]
}
