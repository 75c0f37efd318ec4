// Why a forecast is right. It's proved for one further pass, which may be any, and then by
// induction.
part of forecast

// A further pass, with the cells that it starts from and the registers that it ends with.
data Outlook { earlier: Int, cells: Cells, registers: Registers }

spec fn Trend.in_pass(self, earlier: Int, registers: Registers) -> Int {
  if @shape == :irregular { registers[@register] } else { @value + (earlier + 1) * @slope }
}

spec fn Trend.is_valid(self, residue: Residue) -> Bool {
  match @shape {
    :unseen => false
    :irregular => @register < residue.roles.size
    :steady => @slope == 0
      or (-max_slope <= @slope <= max_slope and -max_changing_value <= @value <= max_changing_value)
  }
}

spec fn Trend.is_new(self, residue: Residue) -> Bool {
  @is_valid(residue) and (@shape == :steady or residue.roles.get(@register) is some(:computed))
}

spec fn Forecast.lists_seen(self, floor: Int) -> Bool {
  @seen.all_distinct(cell => cell)
    and every cell in @seen { cell >= floor and @trends[cell].shape != :unseen }
}

spec fn Forecast.is_tidy(self, pass: Pass) -> Bool {
  @passes <= max_passes
    and @lists_seen(pass.floor)
    and (every cell in @guessed { @trends[cell].shape != :unseen })
    and @carries_openly(pass)
    and every cell: Cell {
      trend = @trends[cell]
      trend.shape == :unseen
        or trend.is_new(@residue)
        or (trend.shape == :irregular and @carried.has(Carried { cell, register: trend.register }))
    }
}

spec fn Forecast.carries_openly(self, pass: Pass) -> Bool {
  @carried.all_distinct(entry => entry.cell)
    and @carried.all_distinct(entry => entry.register)
    and every entry in @carried {
      @trends[entry.cell].shape != :unseen
        and @residue.roles.get(entry.register) is some(:open)
        and pass.after.get(entry.cell) == @residue.values[entry.register]
    }
}

// The comparisons so far let this pass come, and these could be its registers.
spec fn Forecast.allows(self, earlier: Int, registers: Registers) -> Bool {
  0 <= earlier < @passes and @residue.allows(earlier, registers)
}

// The pass also starts with the cells that were guessed, or carried into it.
spec fn Forecast.admits(self, pass: Pass, outlook: Outlook) -> Bool {
  @allows(outlook.earlier, outlook.registers)
    and (every cell in @guessed {
      outlook.cells[cell] == pass.first[cell] + (outlook.earlier + 1) * pass.change(cell)
    })
    and every entry in @carried {
      outlook.cells[entry.cell] == outlook.registers[entry.register]
    }
}

spec fn Pass.starts_right(self) -> Bool {
  every cell: Cell {
    cell < @floor or (@before.get(cell) else @first[cell]) == @first[cell]
  }
}

spec fn Pass.change(self, cell: Cell) -> Int { (@after.get(cell) else 0) - @first[cell] }

// The trends have the recorded pass's values, at the point where it has these cells.
spec fn Forecast.tracks(self, pass: Pass, cells: Cells) -> Bool {
  every cell: Cell {
    cells[cell]
      == if @trends[cell].shape == :unseen { pass.first[cell] } else { @trends[cell].value }
  }
}

// They also give the outlook's values, at the point where it has these cells.
spec fn Forecast.describes(self, outlook: Outlook, cells: Cells) -> Bool {
  every cell: Cell {
    cells[cell]
      == if @trends[cell].shape == :unseen {
        outlook.cells[cell]
      } else {
        @trends[cell].in_pass(outlook.earlier, outlook.registers)
      }
  }
}

spec fn Forecast.has_followed(self, code: [Instruction], pass: Pass, done: [Address]) -> Bool {
  @tracks(pass, after_trace(code, done, pass.first)) and every outlook: Outlook {
    if @admits(pass, outlook) {
      @describes(outlook, after_trace(code, done, outlook.cells))
        and goes_alike(code, done, pass.first, outlook.cells)
    }
  }
}

// Only the residue has grown, or the number of passes fallen.
spec fn Forecast.narrows(self, before: Forecast) -> Bool {
  (@trends, @seen, @guessed, @carried)
      == (before.trends, before.seen, before.guessed, before.carried)
    and @passes <= before.passes
    and @residue.extends(before.residue)
}

// Whatever was known of an outlook that's still admitted is still known.
spec fn Forecast.reads_on_from(self, before: Forecast, pass: Pass) -> Bool {
  (every cells: Cells {
    if before.tracks(pass, cells) { @tracks(pass, cells) }
  })
    and every outlook: Outlook {
      if @admits(pass, outlook) {
        before.admits(pass, outlook) and every cells: Cells {
          if before.describes(outlook, cells) { @describes(outlook, cells) }
        }
      }
    }
}

// The result of arithmetic, if there's no limit to its size.
spec fn exactly(opcode: Opcode, a: Int, b: Int) -> Int {
  match opcode {
    :add => a + b
    :subtract => a - b
    :multiply => a * b
    :divide if b != 0 => a / b
    :remainder if b != 0 => a % b
    else => 0
  }
}

spec fn Forecast.has_guessed_right(self, pass: Pass) -> Bool {
  every cell in @guessed {
    @trends[cell].shape == :steady and @trends[cell].slope == pass.change(cell)
  }
}

// The entry's register is given the value that its cell ends each pass with.
spec fn Forecast.closes(self, entry: Carried, pass: Pass) -> Bool {
  ending = @trends[entry.cell]
  ending.shape != :unseen
    and pass.after.get(entry.cell) == @residue.values[entry.register]
    and @residue.roles.get(entry.register)
      == if ending.shape == :steady {
        Role.carried(entry.register, ending.slope)
      } else {
        Role.carried(ending.register, 0)
      }
}

spec fn Forecast.foretells(self, cell: Cell, history: [Registers], passes: Int, start: Int) -> Int {
  trend = @trends[cell]
  if trend.shape == :unseen or passes <= 0 { return start }
  if trend.shape == :steady { return start + passes * trend.slope }
  if history.get(passes - 1) is some(registers) { registers[trend.register] } else { start }
}

proof fn holds_by_induction(
  forecast: Forecast,
  code: [Instruction],
  pass: Pass,
  history: [Registers],
  passes: Int,
) {
  spec start = after_trace(code, pass.trace, pass.first)
  spec cells = after_passes(code, pass.trace, start, passes)

  require pass.is_recorded(code), forecast.lists_seen(pass.floor)
  require forecast.has_followed(code, pass, pass.trace), forecast.has_guessed_right(pass)
  require every entry in forecast.carried { forecast.closes(entry, pass) }
  require forecast.residue.has_run(history), 0 <= passes <= history.size <= forecast.passes

  claim repeats(code, pass.trace, pass.first, passes)
  claim every cell: Cell {
    cells[cell] == forecast.foretells(cell, history, passes, start[cell])
  }

  claim every entry in forecast.carried {
    cells[entry.cell]
      == if passes == 0 {
        forecast.residue.values[entry.register]
      } else if forecast.trends[entry.cell].shape == :steady {
        history[passes - 1][entry.register] + forecast.trends[entry.cell].slope
      } else {
        history[passes - 1][forecast.trends[entry.cell].register]
      }
  }

  if passes > 0 {
    holds_by_induction(forecast, code, pass, history, passes - 1)
    outlook = Outlook {
      earlier: passes - 1,
      cells: after_passes(code, pass.trace, start, passes - 1),
      registers: history[passes - 1],
    }

    prove forecast.admits(pass, outlook)
  }
}
