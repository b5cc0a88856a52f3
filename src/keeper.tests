import unix { FakeMachine }

test "a file of up to a twentieth of the memory is read" with Machine = FakeMachine.new() {
  Machine.memory_info.total = 2000
  expect fits_in_memory(100) and not fits_in_memory(101)
}
