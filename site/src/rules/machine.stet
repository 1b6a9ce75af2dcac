// What a file is built for, what a visitor has, and when the two fit.
import json { Json }

pub table System | label: Str {
  windows        | "Windows"
  macos          | "macOS"
  linux          | "Linux"
  android        | "Android"
  ios            | "iOS"
  harmony        | "HarmonyOS"
  any_computer   | "Any computer"
  other          | "Another system"
  source         | "Source code"
}

pub table Processor | label: Str {
  x64               | "Intel / AMD 64-bit"
  arm64             | "ARM 64-bit"
  x86               | "Intel / AMD 32-bit"
  arm32             | "ARM 32-bit"
  loong64           | "LoongArch"
  riscv64           | "RISC-V"
  universal         | "Any processor"
  other             | "Another processor"
}

pub System is Json
pub Processor is Json

// What a file is built for.
pub data Target { system: System, processor: Processor }

// Every visitor that a page tells apart. Many browsers hide the processor, and Safari calls every
// Mac an Intel, so not knowing is a case of its own.
pub table Machine | system: System? | processor: Processor? {
  windows_x64     | :windows        | :x64
  windows_arm64   | :windows        | :arm64
  windows_x86     | :windows        | :x86
  windows         | :windows        | none
  macos_arm64     | :macos          | :arm64
  macos_x64       | :macos          | :x64
  macos           | :macos          | none
  linux_x64       | :linux          | :x64
  linux_arm64     | :linux          | :arm64
  linux_loong64   | :linux          | :loong64
  linux_riscv64   | :linux          | :riscv64
  linux_x86       | :linux          | :x86
  linux_arm32     | :linux          | :arm32
  linux           | :linux          | none
  android_arm64   | :android        | :arm64
  android_arm32   | :android        | :arm32
  android         | :android        | none
  ios             | :ios            | :arm64
  harmony         | :harmony        | :arm64
  unknown         | none            | none
}

// The systems that a visitor can have.
pub const visitor_systems: List<System> = [:windows, :macos, :linux, :android, :ios, :harmony]

pub fn System.is_computer(self) -> Bool { self is :windows | :macos | :linux }

pub fn System.machines(self) -> List<Machine> {
  Machine.all.filter(machine => machine.system == self)
}

// The visitor who has told us their system and nothing else.
pub table machine_with(system: System) -> Machine {
  :windows                           => :windows
  :macos                             => :macos
  :linux                             => :linux
  :android                           => :android
  :ios                               => :ios
  :harmony                           => :harmony
  :any_computer or :other or :source => :unknown
}

// Emulation doesn't count as a fit, since it may be slow or not installed.
pub fn Target.fits(self, machine: Machine) -> Bool {
  system = machine.system else return false
  has_system = @system == system or (@system == :any_computer and system.is_computer())
  has_system and (@processor == :universal or machine.processor == @processor)
}

// A visitor whose processor is hidden may have any of their system's machines.
pub fn Target.may_fit(self, visitor: Machine) -> Bool {
  if visitor.processor is not none { return @fits(visitor) }
  Machine.all.any(machine => machine.system == visitor.system and @fits(machine))
}

// The harm that a button must never do, listed from the visitor's side and apart from `fits`.
pub spec fn is_wrong_for(target: Target, machine: Machine) -> Bool {
  is_phone = machine.system == System.android
    or machine.system == System.ios
    or machine.system == System.harmony
  machine == :unknown
    or target.system is :source | :other
    or target.processor == :other
    or (target.system == :any_computer and is_phone)
    or (target.system != :any_computer and machine.system != target.system)
    or (target.processor != :universal and machine.processor != target.processor)
}

pub proof fn fits_unless_wrong(target: Target, machine: Machine) {
  claim target.fits(machine) == not is_wrong_for(target, machine)
}
