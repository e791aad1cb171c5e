// Decides when each instruction of a plan runs, and where in a machine's memory its result goes.
import ./blocks { Block, row_size }
import ./plan { Instruction, Register }

// A result that doesn't vary along y has a single row. `start` is none if nothing needs it. One
// that's kept for the elements has a place for each z, `stride` apart.
pub data Place { size: Size, varies_along_z: Bool, start: Size? = none, stride: Size = 0 }

pub inline fn Place.start_for(self, z: Size) -> Size {
  (@start else panic("a result has no place")) + z * @stride
}

// `once` and `each_sheet` are the instructions to run, from last to first.
pub type Layout {
  pub readonly places: List<Place> = [],
  pub readonly once: List<Register> = [],
  pub readonly each_sheet: List<Register> = [],
  pub readonly memory_size: Size = 0,
  free_sheets: List<Size> = [],
  shared_count: Size = 0,
  kept_size: Size = 0,
}

pub fn Layout.new() -> Layout { Layout {} }

pub fn Layout.make_shared(edit self, instructions: [Instruction], kept: [Register], block: Block) {
  (@shared_count, @kept_size) = (0, 0)
  @begin(instructions, block)
  for register in kept {
    edit place = @places[register]
    if place.start is not none { continue }
    place.start = @memory_size
    place.stride = if place.varies_along_z { place.size } else { 0 }
    @memory_size += place.size + block.z.size * place.stride
  }

  @kept_size = @memory_size
  @finish(instructions)
  @shared_count = instructions.size
}

pub fn Layout.make_for_element(
  edit self,
  instructions: [Instruction],
  results: [Register],
  block: Block,
) {
  @begin(instructions, block)
  for register in results { @allocate(register, may_reuse: false) }
  @finish(instructions)
}

fn Layout.begin(edit self, instructions: [Instruction], block: Block) {
  @places.truncate(@shared_count)
  @once.clear()
  @each_sheet.clear()
  @free_sheets.clear()
  @memory_size = @kept_size
  for instruction in instructions[@shared_count..] { @places.push(@shape_of(instruction, block)) }
}

// This works back from the results. Each is given a sheet at its last use, and the sheet is free
// again above the instruction that fills it. So few sheets are in use, and they stay in the cache.
fn Layout.finish(edit self, instructions: [Instruction]) {
  @add_needed(instructions, each_sheet: true)
  @add_needed(instructions, each_sheet: false)
}

fn Layout.shape_of(self, instruction: Instruction, block: Block) -> Place {
  var place = Place {
    size: if instruction is :stat(:y) { block.sheet_size() } else { row_size },
    varies_along_z: instruction is :stat(:z),
  }

  instruction.each_operand(operand => {
    place.size = max(place.size, @places[operand].size)
    place.varies_along_z |= @places[operand].varies_along_z
  })

  place
}

fn Layout.add_needed(edit self, instructions: [Instruction], each_sheet: Bool) {
  for register in reverse @shared_count..instructions.size {
    Place { size, varies_along_z, start: some(start), stride } = @places[register] else continue
    if varies_along_z != each_sheet { continue }
    if each_sheet { @each_sheet.push(register) } else { @once.push(register) }

    // What's worked out once and read for each sheet has to outlast them all.
    instructions[register].each_operand(operand => {
      @allocate(operand, may_reuse: @places[operand].varies_along_z == each_sheet)
    })

    if size > row_size and stride == 0 { @free_sheets.push(start) }
  }
}

fn Layout.allocate(edit self, register: Register, may_reuse: Bool) {
  edit place = @places[register]
  if place.start is none and may_reuse and place.size > row_size {
    place.start = @free_sheets.pop()
  }

  if place.start is none {
    place.start = @memory_size
    @memory_size += place.size
  }
}
