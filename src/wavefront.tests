import sim

type Trail = List<(Size, Size)>

// A test's `run` does one job at a time, so this plays the part of the cores.
test "each job is handed its neighbors' edges, whichever finishes first" (wide: u8, high: u8) {
  (x_count, y_count) = (1 + Int(wide % 9), 1 + Int(high % 5))
  bands = List.filled(y_count, Band<Trail> { along_x: Trail() })
  var agenda = Agenda<Int, Trail> { x_count, bands }, running = List<Job<Int, Trail>>()
  loop {
    while running.size < 4 and agenda.start(0, Trail()) is some(job) { running.push(job) }
    if running.is_empty() { break }

    var job = running.remove(Sim.below(running.size))
    expect job.along_x == List.filled_by(job.x, x => (Size(x), job.y))
    expect job.along_y == List.filled_by(job.y, y => (job.x, Size(y)))
    job.along_x.push((job.x, job.y))
    job.along_y.push((job.x, job.y))
    job.worker += 1
    agenda.finish(job)
  }

  expect agenda.idle.sum() == x_count * y_count and agenda.idle.size <= 4
}
