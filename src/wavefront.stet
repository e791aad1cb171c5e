// Shares a grid of jobs among the cores, where each job needs something that's handed on by the job
// before it along x, and by the one before it along y.
import parallel

pub data Job<Worker, Edge> { x: Size, y: Size, worker: Worker, along_x: Edge, along_y: Edge }

// The jobs that have one y. `along_x` is none while one of them is running.
type Band<Edge> { next_x: Size = 0, along_x: Edge?, along_y: List<Edge> = [] }

type Agenda<Worker, Edge> { x_count: Size, bands: List<Band<Edge>>, idle: List<Worker> = [] }

// A band waits when it's this far ahead of the next, so that edges don't pile up.
const max_lead = 3

// Does each job once, and returns the workers. There's a copy of `worker` for each job that ran at
// the same time. The first job along x or y is handed `edge`.
pub inline fn run<Worker: Owned + Copy, Edge: Owned + Copy>(
  x_count: Size,
  y_count: Size,
  at_once: Int,
  worker: Worker,
  edge: Edge,
  work: pure fn(edit Job<Worker, Edge>),
) -> List<Worker> {
  require at_once > 0

  done = parallel.work_through(
    Agenda<Worker, Edge> { x_count, bands: List.filled(y_count, Band<Edge> { along_x: edge }) },
    at_once,
    next: (edit agenda) => agenda.start(worker, edge),
    run: (take started) => {
      var job = started
      work(edit job)
      job
    },
    finish: (edit agenda, take job) => agenda.finish(job),
  )

  done.idle
}

fn Agenda.is_ready(self, y: Size) -> Bool {
  band = @bands[y]
  if band.next_x == @x_count or band.along_x is none { return false }
  if y > 0 and band.along_y.is_empty() { return false }
  y + 1 == @bands.size or @bands[y + 1].along_y.size < max_lead
}

fn Agenda.start<Worker: Copy, Edge: Copy>(
  edit self,
  worker: Worker,
  edge: Edge,
) -> Job<Worker, Edge>? {
  for y in reverse 0..@bands.size {
    if not @is_ready(y) { continue }
    edit band = @bands[y]
    along_x = band.along_x.take() else panic("the band is running")
    along_y = if y == 0 { edge } else { band.along_y.remove(0) }
    return Job { x: band.next_x, y, worker: @idle.pop() else worker, along_x, along_y }
  }

  none
}

fn Agenda.finish(edit self, take job: Job<Worker, Edge>) {
  Job { x, y, worker, along_x, along_y } = take job
  @bands[y].next_x = x + 1
  @bands[y].along_x = along_x
  if y + 1 < @bands.size { @bands[y + 1].along_y.push(along_y) }
  @idle.push(worker)
}
