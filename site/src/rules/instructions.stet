// Fills in a setup block's steps for one visitor.
import ./checksums { Method }
import ./download { Download }
import ./links { Base }
import ./machine { Machine, System }
import ./project { Setup }

pub data Step { text: Text, commands: List<Text> = [] }

type Blank = file | release | url | verify

const plain_bytes = ascii_set_where(
  c => c is 'a'..='z' | 'A'..='Z' | '0'..='9' | '-' | '.' | '_' | '+' | '~' | '/' | ':' | '%'
)

// Steps that speak of the visitor's file make no sense without one, so then there are none at all.
// With a file, only a step that can't be filled in is left out, as {verify} is with no checksum.
pub fn steps_for(setup: Setup, visitor: Machine, offered: Download?, base: Base) -> List<Step> {
  if setup.audience is some(system) and visitor.system != system { return [] }
  steps = parse_steps(setup.steps)
  if not Blank.all.any(blank => setup.steps.contains("\{{blank.name}}")) { return steps }

  file = offered else return []
  steps.filter_map(step => {
    var commands = List<Text>()
    for command in step.commands {
      commands.push(try fill_in(command, blank => for_command(blank, file, visitor, base)))
    }

    Step { text: try fill_in(step.text, blank => value_of(blank, file, visitor, base)), commands }
  })
}

// Each line is a step, but one that starts with "$ " is a command of the step above it.
fn parse_steps(text: Str) -> List<Step> {
  var steps = List<Step>()
  for line in text.lines() {
    if line.trim().strip_prefix("$ ") is some(command) {
      if steps.is_empty() { steps.push(Step { text: "" }) }
      steps[steps.size - 1].commands.push(command)
    } else if not line.is_blank() {
      steps.push(Step { text: line.trim() })
    }
  }

  steps
}

// Other braces are left alone, since commands have their own.
fn fill_in(text: Str, value: fn(Blank) -> Text?) -> Text? {
  var filled = ""
  for at, part in text.split('{').list() {
    (name, rest) = part.cut('}')
    if at > 0 and rest is some(after) and Blank.from_name(name) is some(blank) {
      filled.add((try value(blank)) + after)
    } else {
      filled.add(if at == 0 { part.text() } else { "\{{part}" })
    }
  }

  filled
}

fn value_of(blank: Blank, file: Download, visitor: Machine, base: Base) -> Text? {
  match blank {
    :file => file.name()
    :release => file.release.label
    :url => {
      address = "{base.link_to(file.path)}"
      if address.contains("://") { address } else { none }
    }
    :verify => {
      (system, name) = (try visitor.system, try quoted(file.name()))
      try file.checks.filter_map(check => hash_command(system, check.method, name)).first()
    }
  }
}

fn for_command(blank: Blank, file: Download, visitor: Machine, base: Base) -> Text? {
  value = try value_of(blank, file, visitor, base)
  if blank == :verify { value } else { quoted(value) }
}

// A visitor will paste this into a shell, so a name that some shell might run is refused.
fn quoted(text: Str) -> Text? {
  odd = text.bytes.filter(byte => not plain_bytes.has(byte))
  if odd.is_empty() { return text }
  has_curly_quote = text.contains("“") or text.contains("”") or text.contains("„")
  if has_curly_quote or odd.any(byte => byte is not (' ' | '(' | ')' | 0x80..=0xff)) { return none }
  "\"{text}\""
}

table hash_command(system: System, method: Method, name: Str) -> Text? {
  _        | :checksum or :signature | _ => none
  :windows | _                       | _ => "certutil -hashfile {name} {method.name.upper_ascii()}"
  :macos   | :md5                    | _ => "md5 {name}"
  :macos   | _                       | _ => "shasum -a {method.name.trim_prefix("sha")} {name}"
  :linux   | _                       | _ => "{method.name}sum {name}"
  _        | _                       | _ => none
}
