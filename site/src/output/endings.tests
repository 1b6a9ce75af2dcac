// What a name's ending does to the finished page.
import ../rules/checksums
import ../rules/helpers as rule_helpers { setup, suggested_for }
import ../rules/machine { Machine }
import ./helpers { on_card, shown }

// No machine's name and no stage's is made of these.
type Letters = q | z | lz | qcow | sha | crc | xxh | blake

table Wrapped | ending: Str {
  nothing     | ""
  zip         | ".zip"
  tarball     | ".tar.gz"
  strange     | ".rar"
}

test "no ending with digits is on a card, unless buttons offer it" (
  wrapped: Wrapped,
  letters: Letters,
  number: u16,
  part: u8,
) {
  endings: List<Text> = [
    "{letters.name}{number}",
    "{letters.name}{number}sum".upper_ascii(),
    "{letters.name}32",
    (part % 100).zero_pad(3),
    "p7s",
  ]
  odd = endings.map(ending => "app-1.0-linux-x64{wrapped.ending}.{ending}")
  project = suggested_for((["app-1.0-linux-x64.sh"] + odd).join("\n"))
  expect on_card(project, :linux_x64) == ["app-1.0-linux-x64.sh"]
  for path in odd {
    expect checksums.is_check(path) or shown(project, "dl-name", :unknown).has(path)
  }
}

table Twin     | path: Str {
  build        | "app-1.0-linux-x64.tar.gz"
  newer        | "app-2.0-linux-x64.tar.gz"
  package      | "app-2.0-linux-x64.deb"
  dotted       | "app-2.0.macos.arm64.tar.gz"
  source       | "app-2.0.tar.gz"
  own_check    | "app-2.0-linux-x64.tar.gz.sha256"
  own_sum      | "app-2.0-linux-x64.deb.sha256sum"
  stem_check   | "app-1.0-linux-x64.sha256"
  source_check | "app-2.0.tar.gz.sha256"
  list         | "SHA256SUMS"
  signed_list  | "SHA256SUMS.asc"
}

test "a .tar.bz2 is shown as a .tar.gz is, and a .sha384 as a .sha256 is" (twins: [Twin; 7]) {
  listing = twins.map(twin => twin.path).join("\n")
  more_blocks = [setup("$ \{verify}")]
  plain = suggested_for(listing, more_blocks: more_blocks)
  other = suggested_for(with_digits(listing), more_blocks: more_blocks)
  for class in "dl-name dl-facts dl-check dl-system dl-command".words() {
    for visitor in [Machine.linux_x64, :macos_arm64] {
      expect shown(other, class, visitor) == shown(plain, class, visitor).map(with_digits)
    }
  }
}

fn with_digits(text: Str) -> Text { text.replace(".gz", ".bz2").replace("256", "384") }
