import ./checksums { Check }
import ./helpers { catalog_of }

const plain = catalog_of("app-1.2-linux-x64.zip").groups[0].downloads[0]

const checked = Download {
  ..plain,
  checks: [Check { path: "SHA512SUMS", method: :sha512, is_shared: true }],
}

fn shown(steps: Str, visitor: Machine, file: Download?, address: Str = "") -> List<Text> {
  base = Base.parse(address) else panic("not an address")
  steps_for(Setup { steps }, visitor, file, base)
    .map(step => ([step.text] + step.commands).join(" $ "))
}

test "blanks are filled from the visitor's file, and other braces stay" {
  steps = "Get \{release}\n$ wget \{url}\n\n$ mv \{file} $\{HOME}\nEnjoy"
  expect shown(steps, :linux_x64, plain, address: "https://m.example") == [
    "Get 1.2 $ wget https://m.example/app-1.2-linux-x64.zip $ mv app-1.2-linux-x64.zip $\{HOME}",
    "Enjoy",
  ]
  expect shown(steps, :linux_x64, plain) == ["Enjoy"]
  expect shown(steps, :linux_x64, none) == []
  expect shown("Enjoy", :unknown, none) == ["Enjoy"]
}

test "each system gets its own command to verify with" {
  (steps, file) = ("Check\n$ \{verify}", Download { ..checked, path: "1/my app.zip" })
  expect shown(steps, :windows, file) == [`Check $ certutil -hashfile "my app.zip" SHA512`]
  expect shown(steps, :macos, file) == [`Check $ shasum -a 512 "my app.zip"`]
  expect shown(steps, :linux, file) == [`Check $ sha512sum "my app.zip"`]
  expect shown(steps, :android, file) == [] and shown(steps, :linux, plain) == []
}

test "a name that a shell would run never reaches a command" {
  file = Download { ..checked, path: each("a$(reboot).zip", "a;b.zip", "a”;b.zip") }
  expect shown("$ unzip \{file}\nCheck\n$ \{verify}", :linux, file) == []
}
