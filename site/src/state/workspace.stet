// What the builder is looking at. None of it is saved or undone.
import ../rules/machine { Machine }

pub var visitor = Machine.windows_x64

pub fn visit_as(machine: Machine) { @visitor = machine }
