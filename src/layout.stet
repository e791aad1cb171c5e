// Decides when each instruction of a plan runs, and where in a machine's memory its result goes.
import ./blocks { Block, row_size }
import ./plan { Instruction, Register }

// A result that doesn't vary along y has a single row. `start` is none if nothing needs it.
pub data Place { size: Size, varies_along_z: Bool, start: Size? = none }

// `once` and `each_sheet` are the instructions to run, from last to first.
pub type Layout {
  pub readonly places: List<Place> = [],
  pub readonly once: List<Register> = [],
  pub readonly each_sheet: List<Register> = [],
  pub readonly memory_size: Size = 0,
  free_sheets: List<Size> = [],
}

pub fn Layout.new() -> Layout { Layout {} }

// This works back from the `results`, so a result is given a sheet at its last use, and the sheet
// is free again above the instruction that fills it. Few sheets are in use, and they stay in the
// cache.
pub fn Layout.make(edit self, instructions: [Instruction], results: [Register], block: Block) {
  @places.clear()
  @once.clear()
  @each_sheet.clear()
  @free_sheets.clear()
  @memory_size = 0
  for instruction in instructions { @places.push(@shape_of(instruction, block)) }
  for register in results { @allocate(register, may_reuse: false) }
  @add_needed(instructions, each_sheet: true)
  @add_needed(instructions, each_sheet: false)
}

fn Layout.shape_of(self, instruction: Instruction, block: Block) -> Place {
  var place = Place {
    size: if instruction is :stat(:y) { block.sheet_size() } else { row_size },
    varies_along_z: instruction is :stat(:z),
  }

  instruction.each_operand(operand => {
    place.size = max(place.size, @places[operand].size)
    place.varies_along_z |= @places[operand].varies_along_z
  })

  place
}

fn Layout.add_needed(edit self, instructions: [Instruction], each_sheet: Bool) {
  for register in reverse 0..instructions.size {
    Place { size, varies_along_z, start: some(start) } = @places[register] else continue
    if varies_along_z != each_sheet { continue }
    if each_sheet { @each_sheet.push(register) } else { @once.push(register) }

    // What's worked out once and read for each sheet has to outlast them all.
    instructions[register].each_operand(operand => {
      @allocate(operand, may_reuse: @places[operand].varies_along_z == each_sheet)
    })

    if size > row_size { @free_sheets.push(start) }
  }
}

fn Layout.allocate(edit self, register: Register, may_reuse: Bool) {
  edit place = @places[register]
  if place.start is none and may_reuse and place.size > row_size {
    place.start = @free_sheets.pop()
  }

  if place.start is none {
    place.start = @memory_size
    @memory_size += place.size
  }
}
